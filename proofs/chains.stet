part of chains

// Past any of its nodes, a chain is that node's own.
pub proof fn has_one_chain(priced: Priced, from: Int, middle: Int, to: Int) {
  require reaches(priced, from, middle), middle >= to
  claim reaches(priced, from, to) == reaches(priced, middle, to)
  decreases max(from, 0)

  if from != middle { has_one_chain(priced, next_of(priced, from), middle, to) }
}

proof fn leads_alone(priced: Priced, id: Int) {
  require priced.is_valid(), id >= 1
  claim is_best(priced, id, next_of(priced, id), id)
}

proof fn joins_segments(priced: Priced, from: Int, middle: Int, end: Int, a: Int, b: Int) {
  spec best = if beats(priced, a, b) { a } else { b }

  require is_best(priced, from, middle, a), is_best(priced, middle, end, b)

  claim is_best(priced, from, end, best)

  prove every other in end..middle + 1 {
    reaches(priced, from, other) == reaches(priced, middle, other)
  } by {
    has_one_chain(priced, from, middle, other)
  }
}
