// Checks that work on a tiny family takes about as long in a large store as in an empty one.

import zdd { Family, Store, itself }

type Job = count | cheapest | catalog | node_count | lacking | union

data TooSlow { job: Job, alone: Duration, in_large_store: Duration }
data SlowToGiveUp { giving_up: Duration, reclaiming: Duration }

// The two times are about equal, and a sweep of the large store takes over 100 times as long.
const most_slowdown = 15

fn tiny_family(edit store: Store<Int>) -> Family<Int> { store.subsets_of_size([-4, -3, -2, -1], 2) }

fn is_done_right(edit store: Store<Int>, family: Family<Int>, job: Job) -> Bool {
  match job {
    :count => store.count(family).to_int() == 6
    :cheapest => store.cheapest(family, item => item)?.cost == -7
    :catalog => store.catalog(family).count().to_int() == 6
    :node_count => store.node_count(family) == 6
    :lacking => store.lacking(family, [-1, -3]) == store.single([-2, -4])
    :union => store.union(family, store.single([-1, -2])) == family
  }
}

// The best of many short rounds leaves out the time that other programs took.
fn best_time(edit store: Store<Int>, job: Job) -> Duration {
  family = tiny_family(edit store)
  var best = 1h
  for _ in 0..30 {
    start = Clock.monotonic()
    for _ in 0..200 {
      if not is_done_right(edit store, family, job) { panic("a job's answer is wrong") }
    }

    best = min(best, Clock.monotonic() - start)
  }

  best
}

// Giving up indexes the newest nodes again, so it's slower than in an empty store. It mustn't go
// through all the others, as reclaiming does.
fn time_giving_up(edit large: Store<Int>, large_family: Family<Int>) {
  family = tiny_family(edit large)
  var best = 1h
  for _ in 0..100 {
    start = Clock.monotonic()
    answer = large.limited_price_range(family, item => item, at_most: -5, max_new_nodes: 0)
    if answer is not none { panic("a price range didn't give up") }
    best = min(best, Clock.monotonic() - start)
  }

  start = Clock.monotonic()
  large.keep_only([large_family])
  reclaiming = Clock.monotonic() - start
  Console.print("beside {large.size()} nodes, giving up takes {best}, and reclaiming {reclaiming}")
  if best * 100 > reclaiming { fail SlowToGiveUp { giving_up: best, reclaiming } }
}

fn main() {
  var empty = Store<Int>.new(itself), large = Store<Int>.new(itself)
  large_family = large.subsets_of_size(List.filled_by(6000, item => item), 3000)
  for job in Job.all {
    alone = best_time(edit empty, job)
    in_large_store = best_time(edit large, job)
    Console.print("{job}: {alone} alone, and {in_large_store} beside {large.size()} nodes")
    if in_large_store > alone * most_slowdown { fail TooSlow { job, alone, in_large_store } }
  }

  time_giving_up(edit large, large_family)
}
