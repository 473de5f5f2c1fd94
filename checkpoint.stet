// Turns the reports of people counters into waiting times for a security queue.

pub module
