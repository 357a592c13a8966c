// Partitions, gathers and rotates stretches of an array in place, while preserving order.

pub module
