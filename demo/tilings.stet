// Counts the ways to cover a board with dominoes, and draws one at random.

import zdd { Family, Store, itself }

// A domino covers the cell at its row and column, and the one below it or to its right. Ordering
// them by row means that a diagram only has to remember one row's worth of choices.
data Domino { row: Int, column: Int, is_upright: Bool }

Domino is Ordered

fn Domino.covers(self, row: Int, column: Int) -> Bool {
  if @is_upright {
    column == @column and @row <= row <= @row + 1
  } else {
    row == @row and @column <= column <= @column + 1
  }
}

fn dominoes(side: Size) -> List<Domino> {
  var all = List<Domino>()
  for row in 0..side {
    for column in 0..side {
      if column + 1 < side { all.push(Domino { row, column, is_upright: false }) }
      if row + 1 < side { all.push(Domino { row, column, is_upright: true }) }
    }
  }

  all
}

// A tiling is a set of dominoes in which each cell is covered by exactly one.
fn tilings(edit store: Store<Domino, Domino>, side: Size) -> Family<Domino> {
  all = dominoes(side)
  var valid = store.subsets(all)
  for row in 0..side {
    for column in 0..side {
      one_here = store.subsets_of_size(all.filter(domino => domino.covers(row, column)), 1)
      any_elsewhere = store.subsets(all.filter(domino => not domino.covers(row, column)))
      valid = store.intersection(valid, store.join(one_here, any_elsewhere))
    }

    store.keep_only([valid])
  }

  valid
}

fn picture(tiling: [Domino], side: Size) -> Text {
  var rows = List.filled(side, List.filled(side, "   "))
  for domino in tiling {
    Domino { row, column, is_upright } = domino
    if is_upright {
      rows[row][column] = "┌─┐"
      rows[row + 1][column] = "└─┘"
    } else {
      rows[row][column] = "[══"
      rows[row][column + 1] = "══]"
    }
  }

  rows.map(cells => cells.join("")).join("\n")
}

fn main() {
  side = 10
  var store = Store<Domino, Domino>.new(itself)
  valid = tilings(edit store, side)
  Console.print("{store.count(valid)} tilings fit in {store.node_count(valid)} nodes. Here's one:")

  tiling = store.sample(valid, () => Random.bytes(8).load_le64(0))
  Console.print(picture(tiling else panic("a board with an even side has a tiling"), side))
}
