// Times a large product configurator. README.md has its figures.

import random
import zdd { Family, Store, itself }

const group_size = 5

// A rule's two options are at most this many groups apart.
const reach = 6

fn options_of(group: Int) -> List<Int> { List.filled_by(group_size, n => group * group_size + n) }

fn any_option(edit rng: random.Rng, group: Int) -> Int {
  group * group_size + rng.below(group_size)
}

fn price(option: Int) -> Int { option * 7919 % 1000 }

fn bundles(edit store: Store<Int>, edit rng: random.Rng, groups: Size, rules: Size) -> Family<Int> {
  var valid = store.single([])
  for group in 0..groups {
    valid = store.join(valid, store.subsets_of_size(options_of(group), 1))
  }

  for rule in 1..=rules {
    gap = 1 + rng.below(reach)
    group = rng.below(groups - gap)
    this = any_option(edit rng, group)
    that = any_option(edit rng, group + gap)
    broken = if rng.below(8) == 0 {
      store.lacking(store.containing(valid, [this]), [that])
    } else {
      store.containing(valid, [this, that])
    }

    valid = store.difference(valid, broken)
    if rule % 20 == 0 { store.keep_only([valid]) }
  }

  valid
}

// Returns a line for each customer, with the bundles left and the cheapest of them.
fn serve(
  edit store: Store<Int>,
  edit rng: random.Rng,
  valid: Family<Int>,
  groups: Size,
  customers: Size,
) -> List<Text> {
  List.filled_by(customers, customer => {
    if customer % 20 == 0 { store.keep_only([valid]) }
    picks = List.filled_by(3, _ => rng.below(groups * group_size))
    left = store.containing(valid, picks)
    if store.cheapest(left, price) is some(best) {
      "{picks}: {store.count(left)} bundles, from {best.cost} for {best.items}"
    } else {
      "{picks}: {store.count(left)} bundles"
    }
  })
}

// Returns all that the shop learns, and logs how long it took.
pub fn run(seed: Int) -> Text {
  var store = Store<Int>.new(itself), rng = random.new(seed)
  start = Clock.monotonic()
  valid = bundles(edit store, edit rng, groups: 100, rules: 600)
  summary = "{store.count(valid)} bundles in {store.node_count(valid)} nodes"
  built = Clock.monotonic()
  lines = serve(edit store, edit rng, valid, groups: 100, customers: 1000)
  Log.line("rules: {(built - start).ms()} ms, customers: {(Clock.monotonic() - built).ms()} ms")
  "{summary}\n{lines.join("\n")}"
}

// Other seeds leave from 45,000 to 85,000 nodes.
pub const usual_seed = 36

fn main() {
  Console.print(run(Env.args().first()?.to_int() else usual_seed))
}
