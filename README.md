# zdd
Holds families of sets that are far too large to list, as zero-suppressed decision diagrams.
