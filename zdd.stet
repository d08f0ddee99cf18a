// Holds families of sets that are far too large to list, as zero-suppressed decision diagrams.

pub module

import ./natural

// A whole number of any size.
pub type Natural = natural.Natural
