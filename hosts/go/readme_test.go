package checkpoint

import (
	"os"
	"os/exec"
	"path/filepath"
	"regexp"
	"testing"
)

func TestTheReadmesExamplesRunAsShown(t *testing.T) {
	readme, err := os.ReadFile("../../README.md")
	must(t, err)
	example := regexp.MustCompile("(?s)```(sh|go)\n(.*?)```\n\nIt prints:\n\n```text\n(.*?)```")
	examples := example.FindAllStringSubmatch(string(readme), -1)
	if len(examples) != 2 {
		t.Fatalf("found %d examples, want 2", len(examples))
	}

	for _, parts := range examples {
		language, source, want := parts[1], parts[2], parts[3]
		command := exec.Command("sh", "-c", source)
		if language == "go" {
			file := filepath.Join(t.TempDir(), "main.go")
			must(t, os.WriteFile(file, []byte(source), 0o600))
			command = exec.Command("go", "run", file)
		}
		if got, err := command.CombinedOutput(); string(got) != want || err != nil {
			t.Errorf("the %s example gave the error %v and\n%s", language, err, got)
		}
	}
}
