// Checks that products which are too dear for a budget cost a price range little time or memory.

import zdd { Store, itself }
import ./large { Wrong, confirm, numbers }
import ./usage { cheaply }

const product_count = 100_000

// Only 391 of the products cost 2000 or less.
fn price(product: Int) -> Int { 100 + 7919 * product * product % 500_009 }

fn price_with_voucher(product: Int) -> Int {
  if product == product_count - 1 { -200 } else { price(product) }
}

fn give_up() {
  var store = Store<Int>.new(itself), asked = List.filled(product_count, 0)
  all = store.subsets(numbers(product_count))
  baskets = store.limited_price_range(all, product => {
    asked[product] += 1
    price(product)
  }, at_most: 2000, max_new_nodes: 100_000)

  confirm(baskets is none and store.size() == product_count, "giving up")
  confirm(asked.all(times => times == 1), "asking for each price once")
}

fn answer() {
  var store = Store<Int>.new(itself)
  all = store.subsets(numbers(product_count))
  refused = store.limited_price_range(all, price, at_most: 1200, max_new_nodes: 38_854)
  confirm(refused is none and store.size() == product_count, "a limit that's one too low")

  baskets = store.limited_price_range(all, price, at_most: 1200, max_new_nodes: 38_855)
    else fail Wrong { what: "a limit that's just enough" }
  confirm(store.count(baskets).to_int() == 12_512_126 and store.size() == 138_855, "the baskets")
  confirm(store.price_range(all, price, at_most: 1200) == baskets, "the same without a limit")

  between = store.price_range(all, price, 1000, 1200)
  confirm(store.count(between).to_int() == 11_057_612, "both bounds")
}

fn use_voucher() {
  var store = Store<Int>.new(itself)
  all = store.subsets(numbers(product_count))
  baskets = store.limited_price_range(
    all,
    price_with_voucher,
    at_most: 1000,
    max_new_nodes: 100_000,
  ) else fail Wrong { what: "the limit with a voucher" }
  confirm(store.count(baskets).to_int() == 13_982_947, "the baskets with a voucher")
  confirm(store.node_count(baskets) == 39_870, "their nodes")
}

fn buy_three() {
  var store = Store<Int>.new(itself)
  threes = store.subsets_of_size(numbers(product_count), 3)
  baskets = store.limited_price_range(threes, price, at_most: 2000, max_new_nodes: 100_000)
    else fail Wrong { what: "the limit for three products" }
  confirm(store.count(baskets).to_int() == 1_159_362, "the baskets of three")
}

fn main() {
  cheaply("giving up", give_up)
  cheaply("a budget that answers", answer)
  cheaply("a voucher", use_voucher)
  cheaply("exactly three", buy_three)
}
