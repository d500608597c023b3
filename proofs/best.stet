// What follows from a list's being the best.

part of best

proof fn scores_above_nothing(dataset: Dataset, description: [Condition], criteria: Criteria) {
  require qualifies(dataset, description, criteria)
  claim score_of(dataset, description, criteria.direction) > 0
  claim 0 < dataset.count_fitting(description) < dataset.hits.total

  spec empty = Description { conditions: [] }
  spec records = range_list(0, dataset.hits.total)
  prove is_made_from_fewer(empty.conditions, description)
  prove dataset.count_fitting(empty.conditions) == dataset.hits.total
  prove dataset.count_fitting_hits(empty.conditions)
    == records.count(record => dataset.hits.picks(record))
  prove if dataset.count_fitting(description) == 0 { dataset.count_fitting_hits(description) == 0 }
  prove if dataset.count_fitting(description) == dataset.hits.total {
    dataset.count_fitting_hits(description) == dataset.count_fitting_hits(empty.conditions)
  }
}

spec fn are_alike(a: [Condition], b: [Condition]) -> Bool {
  a.size == b.size and every at in 0..a.size { a[at] == b[at] }
}

// `==` takes -0 for 0, but a feature can't have both as cuts.
proof fn equal_offers_are_identical(dataset: Dataset, a: Condition, b: Condition) {
  require dataset.offers(a), dataset.offers(b), a == b
  claim identical(a, b)
}

proof fn better_is_different(dataset: Dataset, a: [Condition], b: [Condition], criteria: Criteria) {
  require qualifies(dataset, a, criteria), qualifies(dataset, b, criteria)
  require is_better(dataset, a, b, criteria.direction)
  claim not are_alike(a, b)

  prove every at in 0..min(a.size, b.size) {
    if a[at] == b[at] { identical(a[at], b[at]) }
  } by {
    equal_offers_are_identical(dataset, a[at], b[at])
  }
}

pub proof fn groups_are_real(
  dataset: Dataset,
  listed: [List<Condition>],
  criteria: Criteria,
  top: Int,
) {
  require is_best_list(dataset, listed, criteria, top)
  claim every description in listed {
    score_of(dataset, description, criteria.direction) > 0
      and 0 < dataset.count_fitting(description) < dataset.hits.total
  } by {
    scores_above_nothing(dataset, description, criteria)
  }

  claim every j in 0..listed.size {
    every i in 0..j { not are_alike(listed[i], listed[j]) }
  } by {
    better_is_different(dataset, listed[i], listed[j], criteria)
  }
}
