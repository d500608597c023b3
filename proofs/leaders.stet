// Why the ranking is a strict order with no ties.

part of leaders

proof fn outranking_is_transitive(a: Rank, b: Rank, c: Rank) {
  about outranks(a, b), outranks(b, c)
  claim if outranks(a, b) and outranks(b, c) { outranks(a, c) }
}

proof fn one_outranks(a: Rank, b: Rank) {
  claim a == b or outranks(a, b) or outranks(b, a)

  if a.description.size == b.description.size {
    first_difference(a.description, b.description, a.description.size)
  }
}

proof fn first_difference(a: [Int], b: [Int], end: Int) {
  require 0 <= end <= a.size, a.size == b.size
  decreases end
  claim a[..end] == b[..end] or any at in 0..end { a[..at] == b[..at] and a[at] != b[at] }

  if end > 0 { first_difference(a, b, end - 1) }
}
