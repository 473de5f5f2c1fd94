# Checkpoint waits from counts

A library, called from Go, that turns entry and exit counts into waiting times for a security queue.
