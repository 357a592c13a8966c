# grouping
A Stet package that partitions, gathers and rotates stretches of an array while preserving order. SPEC.md says what it's for.
