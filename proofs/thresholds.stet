// The terms and lemmas that show why there's always a band left to split.

part of thresholds

spec fn are_rising(places: [Int]) -> Bool {
  every j in 0..places.size {
    every i in 0..j { places[i] < places[j] }
  }
}

spec fn is_inside_one(place: Int, bands: [Band]) -> Bool {
  opaque
  any band in bands { band.from < place < band.to }
}

// A heap reorders its bands. The prover applies this lemma by itself.
proof fn order_of_bands_is_ignored(place: Int, a: [Band], b: [Band]) {
  about is_permutation(a, b), is_inside_one(place, b)
  claim if is_permutation(a, b) { is_inside_one(place, a) == is_inside_one(place, b) }
}
