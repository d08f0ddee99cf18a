// Checks that work on a tiny family takes about as long in a large store as in an empty one.

import zdd { Family, Store, itself }

type Job = count | cheapest | catalog | node_count | lacking | union

data TooSlow { job: Job, alone: Duration, in_large_store: Duration }

// The two times are about equal, and a sweep of the large store takes over 100 times as long.
const most_slowdown = 15

fn tiny_family(edit store: Store<Int>) -> Family<Int> { store.subsets_of_size([-4, -3, -2, -1], 2) }

fn is_done_right(edit store: Store<Int>, family: Family<Int>, job: Job) -> Bool {
  match job {
    :count => store.count(family).to_int() == 6
    :cheapest => store.cheapest(family, item => item)?.cost == -7
    :catalog => store.catalog(family).count().to_int() == 6
    :node_count => store.node_count(family) == 6
    :lacking => store.lacking(family, [-1, -3]) == store.single([-2, -4])
    :union => store.union(family, store.single([-1, -2])) == family
  }
}

// The best of many short rounds leaves out the time that other programs took.
fn best_time(edit store: Store<Int>, job: Job) -> Duration {
  family = tiny_family(edit store)
  var best = 1h
  for _ in 0..30 {
    start = Clock.monotonic()
    for _ in 0..200 {
      if not is_done_right(edit store, family, job) { panic("a job's answer is wrong") }
    }

    best = min(best, Clock.monotonic() - start)
  }

  best
}

fn main() {
  var empty = Store<Int>.new(itself), large = Store<Int>.new(itself)
  _ = large.subsets_of_size(List.filled_by(6000, item => item), 3000)
  for job in Job.all {
    alone = best_time(edit empty, job)
    in_large_store = best_time(edit large, job)
    Console.print("{job}: {alone} alone, and {in_large_store} beside {large.size()} nodes")
    if in_large_store > alone * most_slowdown { fail TooSlow { job, alone, in_large_store } }
  }
}
