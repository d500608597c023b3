// Says what a search has to return, by speaking of one record at a time and of every description
// that there could be. Only claims use it, and it shares no code with the search.

part proofs/best

import ./condition { Condition, includes }
import ./criteria { Criteria }
import ./dataset { Dataset }
import ./rate_limits { has_rate_within }
import ./score { Direction, exact_score }

// Any list of conditions at all.
pub spec data Description { conditions: List<Condition> }

pub spec fn score_of(dataset: Dataset, description: [Condition], direction: Direction) -> Int {
  exact_score(
    dataset.count_fitting(description),
    dataset.count_fitting_hits(description),
    dataset.hits.total,
    range_list(0, dataset.hits.total).count(record => dataset.hits.picks(record)),
    direction,
  )
}

pub spec fn is_made_from_fewer(shorter: [Condition], longer: [Condition]) -> Bool {
  (every condition in shorter { includes(longer, condition) })
    and any condition in longer { not includes(shorter, condition) }
}

// One of the shorter descriptions is the empty one, whose score is 0. They count whatever their
// rates are.
pub spec fn beats_all_shorter(
  dataset: Dataset,
  description: [Condition],
  direction: Direction,
) -> Bool {
  opaque
  every shorter: Description {
    if is_made_from_fewer(shorter.conditions, description) {
      score_of(dataset, shorter.conditions, direction) < score_of(dataset, description, direction)
    }
  }
}

// Says whether a description would be listed, if there were room for them all.
pub spec fn qualifies(dataset: Dataset, description: [Condition], criteria: Criteria) -> Bool {
  opaque
  dataset.offers_in_order(description)
    and 1 <= description.size <= criteria.max_conditions
    and dataset.count_fitting(description) >= criteria.min_size
    and has_rate_within(
      dataset.count_fitting_hits(description),
      dataset.count_fitting(description),
      criteria.limits,
    )
    and beats_all_shorter(dataset, description, criteria.direction)
}

// The higher score wins, then the shorter description, then the one with fewer records, and then
// the first condition that differs.
pub spec fn is_better(
  dataset: Dataset,
  a: [Condition],
  b: [Condition],
  direction: Direction,
) -> Bool {
  opaque
  (score_a, score_b) = (score_of(dataset, a, direction), score_of(dataset, b, direction))
  if score_a != score_b { return score_a > score_b }
  if a.size != b.size { return a.size < b.size }
  (size_a, size_b) = (dataset.count_fitting(a), dataset.count_fitting(b))
  if size_a != size_b { return size_a < size_b }
  any at in 0..a.size {
    identical(a[..at], b[..at]) and dataset.comes_before(a[at], b[at])
  }
}

pub spec fn is_best_list(
  dataset: Dataset,
  listed: [List<Condition>],
  criteria: Criteria,
  top: Int,
) -> Bool {
  listed.size <= top
    and (every description in listed { qualifies(dataset, description, criteria) })
    and (every j in 0..listed.size {
      every i in 0..j { is_better(dataset, listed[i], listed[j], criteria.direction) }
    })
    and every other: Description {
      if qualifies(dataset, other.conditions, criteria) {
        is_listed_or_beaten(dataset, other.conditions, listed, criteria.direction, top)
      }
    }
}

pub spec fn is_listed_or_beaten(
  dataset: Dataset,
  other: [Condition],
  listed: [List<Condition>],
  direction: Direction,
  top: Int,
) -> Bool {
  (any description in listed { identical(description, other) })
    or (listed.size == top
      and every description in listed { is_better(dataset, description, other, direction) })
}
