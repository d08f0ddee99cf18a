test "items go by rank and then by id, whether or not they have places" (ranks: List<(u8, Bool)>) {
  // Long runs of these are in order, and some tie.
  var order = Order<Int>.new(), highest = 0
  for (step, is_higher) in ranks {
    highest += step % 3
    _ = order.add(if is_higher { highest } else { step % (highest + 1) })
    if step % 4 == 0 { order.settle() }
  }

  expect not order.is_before(no_item, no_item)
  for a, a_rank in order.ranks {
    expect order.is_before(ItemId(a), no_item) and not order.is_before(no_item, ItemId(a))
    for b, b_rank in order.ranks {
      expect order.is_before(ItemId(a), ItemId(b)) == ((a_rank, a) < (b_rank, b))
    }
  }
}
