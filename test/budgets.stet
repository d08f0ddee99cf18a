// Checks that products which are too dear for a budget cost a price range little time or memory.

import random
import zdd { Family, Natural, Store, itself }
import ./support { Wrong, cheaply, confirm, least_time, numbers }

const product_count = 100_000

// Only 391 of the products cost 2000 or less.
fn price(product: Int) -> Int { 100 + 7919 * product * product % 500_009 }

fn price_with_voucher(product: Int) -> Int {
  if product == product_count - 1 { -200 } else { price(product) }
}

fn give_up() {
  var store = Store<Int>.new(itself), asked = List.filled(product_count, 0)
  all = store.subsets(numbers(product_count))
  baskets = store.limited_price_range(all, product => {
    asked[product] += 1
    price(product)
  }, at_most: 2000, max_new_nodes: 100_000)

  confirm(baskets is none and store.size() == product_count, "giving up")
  confirm(asked.all(times => times == 1), "asking for each price once")
}

fn answer() {
  var store = Store<Int>.new(itself)
  all = store.subsets(numbers(product_count))
  refused = store.limited_price_range(all, price, at_most: 1200, max_new_nodes: 38_854)
  confirm(refused is none and store.size() == product_count, "a limit that's one too low")

  baskets = store.limited_price_range(all, price, at_most: 1200, max_new_nodes: 38_855)
    else fail Wrong { what: "a limit that's just enough" }
  confirm(store.count(baskets).to_int() == 12_512_126 and store.size() == 138_855, "the baskets")
  confirm(store.price_range(all, price, at_most: 1200) == baskets, "the same without a limit")

  between = store.price_range(all, price, 1000, 1200)
  confirm(store.count(between).to_int() == 11_057_612, "both bounds")
}

fn use_voucher() {
  var store = Store<Int>.new(itself)
  all = store.subsets(numbers(product_count))
  baskets = store.limited_price_range(
    all,
    price_with_voucher,
    at_most: 1000,
    max_new_nodes: 100_000,
  ) else fail Wrong { what: "the limit with a voucher" }
  confirm(store.count(baskets).to_int() == 13_982_947, "the baskets with a voucher")
  confirm(store.node_count(baskets) == 39_870, "their nodes")
}

fn buy_three() {
  var store = Store<Int>.new(itself)
  threes = store.subsets_of_size(numbers(product_count), 3)
  baskets = store.limited_price_range(threes, price, at_most: 2000, max_new_nodes: 100_000)
    else fail Wrong { what: "the limit for three products" }
  confirm(store.count(baskets).to_int() == 1_159_362, "the baskets of three")
}

// About one product in 50 is cheap, and a few may be vouchers.
fn any_prices(edit rng: random.Rng, count: Size) -> List<Int> {
  slope = rng.below(3) - 1
  var prices = List.filled_by(count, product => {
    if rng.below(50) == 0 { 20 + rng.below(400) } else { 5000 + slope * product + rng.below(9) }
  })

  for _ in 0..rng.below(3) {
    prices[[0, rng.below(count), count - 1][rng.below(3)]] = -rng.below(200)
  }

  prices
}

// Its rules tie cheap products to dear ones, which multiplies the nodes between them, and can put a
// cheap product out of reach.
fn any_shop(edit store: Store<Int>, edit rng: random.Rng, prices: [Int]) -> Family<Int> {
  products = numbers(prices.size)
  var shop = if rng.below(3) == 0 {
    store.subsets_of_size(products, 3 + rng.below(3))
  } else {
    store.subsets(products)
  }

  cheap = products.filter(product => prices[product] < 1000)
  for rule in 0..rng.below(7) {
    with_cheap = store.containing(shop, [cheap[rule]])
    dear = [prices.size - 1 - rng.below(100)]
    broken = if rng.below(4) == 0 {
      store.lacking(with_cheap, dear)
    } else {
      store.containing(with_cheap, dear)
    }

    shop = store.difference(shop, broken)
  }

  shop
}

data Question { prices: List<Int>, at_least: i128?, budget: i128, limit: Int }

// Returns the answer's count, unless it gave up, and the store's size. This has its own copy of the
// store, so that no call finds another's nodes.
fn Question.ask(self, take store: Store<Int>, family: Family<Int>) -> (Natural?, Size) {
  answer =
    store.limited_price_range(family, product => @prices[product], @at_least, @budget, @limit)
  (answer.map(baskets => store.count(baskets)), store.size())
}

// A range takes up to about three times as long as its two parts below.
const most_slowdown = 10

// A range should take about as long as asking for all the prices, and then taking that range of the
// products that some member within the budget has.
fn compare_with_dropping_by_hand(seed: Int) {
  var store = Store<Int>.new(itself), rng = random.new(seed)
  prices = any_prices(edit rng, 2000)
  shop = any_shop(edit store, edit rng, prices)
  budget = 300 + rng.below(500)
  at_least: i128? = if rng.below(2) == 0 { none } else { rng.below(budget) }
  limit = [5000, Int.max_value()][rng.below(2)]
  too_dear = store
    .option_table(shop, product => prices[product])
    .filter(row => row.lowest_total > budget)
    .map(row => row.item)
  by_hand = store.lacking(shop, too_dear)

  question = Question { prices, at_least, budget, limit }
  asking = least_time(() => { _ = store.price_range(shop, product => prices[product]) })
  dropped = least_time(() => { _ = question.ask(store, by_hand) })
  whole = least_time(() => { _ = question.ask(store, shop) })
  Console.print("shop {seed}: {whole}, against {asking} for prices and {dropped} for the rest")
  confirm(whole < (asking + dropped) * most_slowdown, "the time for shop {seed}")
  confirm(question.ask(store, shop) == question.ask(store, by_hand), "the answer for shop {seed}")
}

fn main() {
  for seed in 0..40 { compare_with_dropping_by_hand(seed) }
  cheaply("giving up", give_up)
  cheaply("a budget that answers", answer)
  cheaply("a voucher", use_voucher)
  cheaply("exactly three", buy_three)
}
