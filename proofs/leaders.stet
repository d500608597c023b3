// Why the ranking is an order. The prover applies this lemma by itself.

part of leaders

proof fn outranking_is_transitive(a: Rank, b: Rank, c: Rank) {
  about outranks(a, b), outranks(b, c)
  claim if outranks(a, b) and outranks(b, c) { outranks(a, c) }
}
