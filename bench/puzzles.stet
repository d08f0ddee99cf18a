// Times a puzzle generator. README.md has its figures.

import random
import zdd { Family, Store, itself }

// A domino covers the cell at its row and column, and the one below it or to its right.
data Domino { row: Int, column: Int, is_upright: Bool }

Domino is Ordered

fn Domino.covers(self, row: Int, column: Int) -> Bool {
  if @is_upright {
    column == @column and @row <= row <= @row + 1
  } else {
    row == @row and @column <= column <= @column + 1
  }
}

fn tilings(edit store: Store<Domino, Domino>, side: Size) -> Family<Domino> {
  var all = List<Domino>()
  for row in 0..side {
    for column in 0..side {
      if column + 1 < side { all.push(Domino { row, column, is_upright: false }) }
      if row + 1 < side { all.push(Domino { row, column, is_upright: true }) }
    }
  }

  var valid = store.subsets(all)
  for row in 0..side {
    for column in 0..side {
      one_here = store.subsets_of_size(all.filter(domino => domino.covers(row, column)), 1)
      any_elsewhere = store.subsets(all.filter(domino => not domino.covers(row, column)))
      valid = store.intersection(valid, store.join(one_here, any_elsewhere))
    }

    store.keep_only([valid])
  }

  valid
}

// Returns the squares in earlier rows that attack this one. A square is `row * side + column`.
fn attackers(side: Size, row: Int, column: Int) -> List<Int> {
  List.filled_by(row * side, square => square).filter(square => {
    square % side == column or (square % side - column).abs() == row - square / side
  })
}

fn queens(edit store: Store<Int>, side: Size) -> Family<Int> {
  var placed = store.single([])
  for row in 0..side {
    var next = store.empty()
    for column in 0..side {
      safe = store.lacking(placed, attackers(side, row, column))
      next = store.union(next, store.join(safe, store.single([row * side + column])))
    }

    placed = next
    store.keep_only([placed])
  }

  placed
}

// Returns what the generator finds, and logs how long it took.
pub fn run() -> Text {
  var lines = List<Text>()
  start = Clock.monotonic()
  var dominoes = Store<Domino, Domino>.new(itself)
  tiled = tilings(edit dominoes, 14)
  lines.push("{dominoes.count(tiled)} tilings in {dominoes.node_count(tiled)} nodes")

  after_tilings = Clock.monotonic()
  var squares = Store<Int>.new(itself)
  placed = queens(edit squares, 12)
  lines.push("{squares.count(placed)} placements in {squares.node_count(placed)} nodes")

  after_queens = Clock.monotonic()
  catalog = dominoes.catalog(tiled)
  var rng = random.new(1), checksum = 0
  for _ in 0..100_000 {
    tiling = catalog.sample(() => rng.next()) else panic("a board with an even side has a tiling")
    upright = tiling.sum(domino => (domino.row * 14 + domino.column) * Int(domino.is_upright))
    checksum = (checksum * 31 + upright) % 1_000_000_007
  }

  lines.push("100,000 tilings were drawn, with the checksum {checksum}")
  Log.line(
    "tilings: {(after_tilings - start).ms()} ms, queens: {(after_queens - after_tilings).ms()} ms, draws: {(Clock.monotonic() - after_queens).ms()} ms"
  )
  lines.join("\n")
}

fn main() { Console.print(run()) }
