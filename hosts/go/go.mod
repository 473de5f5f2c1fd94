module checkpoint

go 1.25
