// Checks that work on a tiny family takes about as long in a large store as in an empty one.

import zdd { Family, Store, itself }
import ./support { confirm, least_time, measured, numbers }

type Job = count | cheapest | catalog | node_count | lacking | union

// The two times are about equal, and a sweep of the large store takes over 100 times as long.
const most_slowdown = 15

fn tiny_family(edit store: Store<Int>) -> Family<Int> { store.subsets_of_size([-4, -3, -2, -1], 2) }

fn is_done_right(edit store: Store<Int>, family: Family<Int>, job: Job) -> Bool {
  match job {
    :count => store.count(family).to_int() == 6
    :cheapest => store.cheapest(family, item => item)?.cost == -7
    :catalog => store.catalog(family).count().to_int() == 6
    :node_count => store.node_count(family) == 6
    :lacking => store.lacking(family, [-1, -3]) == store.single([-2, -4])
    :union => store.union(family, store.single([-1, -2])) == family
  }
}

fn time_job(edit store: Store<Int>, job: Job) -> Duration {
  family = tiny_family(edit store)
  least_time(() => {
    confirm(numbers(200).all(_ => is_done_right(edit store, family, job)), "the answer for {job}")
  }, rounds: 30)
}

// Giving up indexes the newest nodes again, so it's slower than in an empty store. It mustn't go
// through all the others, as reclaiming does.
fn time_giving_up(edit large: Store<Int>, large_family: Family<Int>) {
  family = tiny_family(edit large)
  giving_up = least_time(() => {
    answer = large.limited_price_range(family, item => item, at_most: -5, max_new_nodes: 0)
    confirm(answer is none, "giving up")
  }, rounds: 100)

  (_, reclaiming) = measured(() => large.keep_only([large_family]))
  Console.print("beside {large.size()} nodes: {giving_up} to give up, and {reclaiming} to reclaim")
  confirm(giving_up * 100 <= reclaiming, "the time to give up")
}

fn main() {
  var empty = Store<Int>.new(itself), large = Store<Int>.new(itself)
  large_family = large.subsets_of_size(numbers(6000), 3000)
  for job in Job.all {
    alone = time_job(edit empty, job)
    in_large_store = time_job(edit large, job)
    Console.print("{job}: {alone} alone, and {in_large_store} beside {large.size()} nodes")
    confirm(in_large_store <= alone * most_slowdown, "the time for {job}")
  }

  time_giving_up(edit large, large_family)
}
