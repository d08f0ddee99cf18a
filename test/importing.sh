#!/bin/sh
# Checks that a program with a claim of its own can be proved, whatever its ranks are. It has to
# prove the package's `proved require`s and types' claims again, and those that need the items'
# order fail for a rank like this one.
set -eu

package=$PWD
program=$(mktemp -d)
trap 'rm -rf "$program"' EXIT
cd "$program"
stet new . tool empty > /dev/null
stet add "$package" local/zdd > /dev/null
cat > src/main.stet << 'END'
import local/zdd { Store }

data Rank { parts: List<Int> }

Rank is Ordered

fn rank_of(item: Int) -> Rank { Rank { parts: [item] } }

fn price(item: Int) -> Int {
  claim result >= 0

  max(item, 0)
}

fn main() {
  var store = Store.new(rank_of)
  all = store.subsets([1, 2, 3])
  some_of_them = store.containing(all, [1])
  joined = store.join(all, some_of_them)
  family = store.union(joined, store.empty())
  store.keep_only([family])
  Console.print("{store.count(family)} {store.catalog(family).count()}")
  Console.print("{store.sets(family).count()} {store.cheapest(family, price)?.cost else 0}")
  limited = store.limited_price_range(family, price, at_most: 4, max_new_nodes: 1)
  Console.print("{limited is none}")
  cheap = store.price_range(family, price, at_most: 4)
  Console.print("{store.cheapest_first(cheap, price).count()}")
  Console.print("{store.option_table(cheap, price).size}")
}
END

stet prove > report 2>&1 || { cat report; exit 1; }
grep -q '^Proved  *1 claim' report || { cat report; exit 1; }
