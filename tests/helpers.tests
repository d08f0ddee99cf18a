// What the .tests files share, both here and beside the modules.

import random

pub fn numbers(size: Size) -> List<Int> { List.filled_by(size, number => number) }

// These are failures for a test's `cost_of` and `random_bits`.
pub data NoPrice { item: Int }
pub data OutOfBits {}

// Carries and borrows only travel far through limbs that are all zeros or all ones.
pub type Limb = zeros | ones | top_bit | other(u64)

pub fn words_of(limbs: [Limb]) -> List<u64> {
  limbs.map(limb => match limb {
    :zeros => u64(0)
    :ones => u64.max_value()
    :top_bit => u64(1) << 63
    :other(bits) => bits
  })
}

// The rest help to test a hash table's layout. The order that an operation makes nodes in often
// leaves their ids evenly spaced, and no spacing should crowd a table.

pub const table_sizes = [1 << 18, 1 << 14, 1 << 8]

// A table that's half full of random keys needs 0.5.
pub const most_extra_probes = 2.0

// The nth number is `first + n * step`.
pub data Spacing { first: Int, step: Int }

pub fn Spacing.at(self, n: Int) -> u32 { u32(@first + n * @step) }

// Returns spacings that stay the same, rise or fall. At least one of them doesn't stay the same.
pub fn any_spacings(edit rng: random.Rng, count: Size) -> List<Spacing> {
  loop {
    spacings = List.filled_by(count, _ => {
      scale = [0, 0, 1, 1, 1 << rng.below(9)][rng.below(5)]
      Spacing { first: (1 << 30) + rng.below(1 << 30), step: (rng.below(33) - 16) * scale }
    })

    if spacings.any(spacing => spacing.step != 0) { return spacings }
  }
}

// Fills half of a table, where the nth key goes in the first free slot from `home_of(n)` on.
// Returns how many taken slots a key passes on average.
pub fn extra_probes(size: Size, home_of: fn(Int) -> Int) -> F64 {
  var arrivals = List.filled(size, 0)
  for n in 0..size / 2 { arrivals[home_of(n)] += 1 }

  // Each slot takes one of the keys that reach it, and the rest pass on.
  var passing = 0, passes = 0
  for arriving in arrivals {
    passing = max(passing + arriving - 1, 0)
    passes += passing
  }

  F64(passes) / F64(size / 2)
}
