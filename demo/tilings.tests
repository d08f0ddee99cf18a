test "square boards have the known numbers of tilings (OEIS A004003)" {
  for (side, known) in [(0, 1), (2, 2), (3, 0), (4, 36), (6, 6728), (8, 12_988_816)] {
    var store = Store<Domino, Domino>.new(itself)
    valid = tilings(edit store, side)
    expect store.count(valid).to_int() == known
  }
}

test "the two tilings of a small board are drawn" {
  var store = Store<Domino, Domino>.new(itself)
  valid = tilings(edit store, 2)
  expect store.sets(valid).map(tiling => picture(tiling, 2)) == ["┌─┐┌─┐\n└─┘└─┘", "[════]\n[════]"]
}
