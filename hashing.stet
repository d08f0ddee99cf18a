// The hash for the tables of nodes and of pairs.

// Every bit of the answer depends on every bit of the key, so a table of any size can take the low
// ones. Ids are often evenly spaced, and one multiplication would leave some spacings in clumps.
pub inline fn scramble(key: u64) -> Size {
  multiplier: u64 = 0xd6e8_feb8_6659_fd93
  once = key *% multiplier
  twice = (once ^ once >> 32) *% multiplier
  Size(twice.rotate_left(40) >> 8)
}
