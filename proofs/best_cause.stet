// Why the first group of a dataset that has only the records that are left is the next cause.

part of best_cause

pub proof fn counts_are_kept(
  remainder: Dataset,
  dataset: Dataset,
  left: [Int],
  description: [Condition],
) {
  require remainder.is_gathered_from(dataset, left)
  claim remainder.count_fitting(description) == size_among(dataset, left, description)
  claim remainder.count_fitting_hits(description) == hits_among(dataset, left, description)
  claim range_list(0, remainder.hits.total).count(at => remainder.hits.picks(at))
    == left.count(record => dataset.hits.picks(record))

  prove every at, record in left {
    remainder.fits(at, description) == dataset.fits(record, description)
  }
}

proof fn score_is_kept(
  remainder: Dataset,
  dataset: Dataset,
  left: [Int],
  description: [Condition],
  direction: Direction,
) {
  require remainder.is_gathered_from(dataset, left)
  claim best.score_of(remainder, description, direction)
    == score_among(dataset, left, description, direction)

  counts_are_kept(remainder, dataset, left, description)
}

proof fn scores_above_nothing(
  dataset: Dataset,
  left: [Int],
  description: [Condition],
  criteria: Criteria,
) {
  require qualifies(dataset, left, description, criteria)
  claim score_among(dataset, left, description, criteria.direction) > 0
  claim size_among(dataset, left, description) > 0

  spec empty = Description { conditions: [] }
  prove is_made_from_fewer(empty.conditions, description)
  prove size_among(dataset, left, empty.conditions) == left.size
}

// The remainder may not offer `is missing`, but only if no record that's left meets it.
proof fn qualifying_is_kept(
  remainder: Dataset,
  dataset: Dataset,
  left: [Int],
  description: [Condition],
  criteria: Criteria,
) {
  require remainder.is_gathered_from(dataset, left)
  claim best.qualifies(remainder, description, criteria)
    == qualifies(dataset, left, description, criteria)

  counts_are_kept(remainder, dataset, left, description)
  score_is_kept(remainder, dataset, left, description, criteria.direction)

  prove if remainder.offers_in_order(description) { dataset.offers_in_order(description) }
  if qualifies(dataset, left, description, criteria) {
    scores_above_nothing(dataset, left, description, criteria)
    prove any record in left { dataset.fits(record, description) }
    prove remainder.offers_in_order(description)
    prove best.beats_all_shorter(remainder, description, criteria.direction)
  }
}

proof fn ranking_is_kept(
  remainder: Dataset,
  dataset: Dataset,
  left: [Int],
  a: [Condition],
  b: [Condition],
  direction: Direction,
) {
  require remainder.is_gathered_from(dataset, left)
  claim if best.is_better(remainder, a, b, direction) { is_better(dataset, left, a, b, direction) }

  counts_are_kept(remainder, dataset, left, a)
  counts_are_kept(remainder, dataset, left, b)
}

proof fn better_is_stronger(
  dataset: Dataset,
  left: [Int],
  a: [Condition],
  b: [Condition],
  criteria: CauseCriteria,
) {
  require qualifies(dataset, left, b, criteria.group),
    is_better(dataset, left, a, b, criteria.group.direction)
  require is_strong(dataset, left, b, criteria.min_strength)
  claim is_strong(dataset, left, a, criteria.min_strength)

  scores_above_nothing(dataset, left, b, criteria.group)
  prove score_among(dataset, left, a, :either) >= score_among(dataset, left, b, :either) > 0
}

pub proof fn first_is_next_cause(
  remainder: Dataset,
  dataset: Dataset,
  left: [Int],
  listed: [List<Condition>],
  criteria: CauseCriteria,
) {
  require remainder.is_gathered_from(dataset, left)
  require best.is_best_list(remainder, listed, criteria.group, top: 1)

  spec is_found = listed.size > 0 and is_strong(dataset, left, listed[0], criteria.min_strength)
  claim has_cause(dataset, left, criteria) == is_found
  claim if is_found { is_next_cause(dataset, left, listed[0], criteria) }

  prove every other: Description {
    if qualifies(dataset, left, other.conditions, criteria.group) {
      listed.size > 0
        and (identical(listed[0], other.conditions)
          or is_better(dataset, left, listed[0], other.conditions, criteria.group.direction))
    }
  } by {
    qualifying_is_kept(remainder, dataset, left, other.conditions, criteria.group)
    if listed.size > 0 {
      ranking_is_kept(
        remainder,
        dataset,
        left,
        listed[0],
        other.conditions,
        criteria.group.direction,
      )
    }
  }

  prove every other: Description {
    if qualifies(dataset, left, other.conditions, criteria.group)
        and is_strong(dataset, left, other.conditions, criteria.min_strength) {
      is_found
    }
  } by {
    if not identical(listed[0], other.conditions) {
      better_is_stronger(dataset, left, listed[0], other.conditions, criteria)
    }
  }
}

// What a breakdown's claims need of a cause.
pub proof fn cause_is_real(
  dataset: Dataset,
  left: [Int],
  description: [Condition],
  criteria: CauseCriteria,
) {
  require is_next_cause(dataset, left, description, criteria)
  claim description.size > 0 and every condition in description { dataset.can_test(condition) }
  claim size_among(dataset, left, description) >= max(criteria.group.min_size, 1)

  scores_above_nothing(dataset, left, description, criteria.group)
}
