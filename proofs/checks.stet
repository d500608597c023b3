// Why a description that qualifies passes the report's checks, which go through its shorter
// descriptions by the bits of a number.

part of report

pub spec fn passes_checks(
  dataset: Dataset,
  description: [Condition],
  min_size: Int,
  direction: Direction,
) -> Bool {
  dataset.count_fitting(description) >= min_size and beats_shorter(dataset, description, direction)
}

spec fn is_kept(kept: Int, at: Int) -> Bool { at >= 0 and ((kept >> at) & 1) == 1 }

proof fn only_whole_keeps_all(kept: Int, size: Int) {
  require size >= 0, 0 <= kept < 1 << size
  decreases size
  claim (kept == (1 << size) - 1) == every at in 0..size { is_kept(kept, at) }

  if size > 0 {
    only_whole_keeps_all(kept / 2, size - 1)
    prove is_kept(kept, 0) == (kept % 2 == 1)
    prove every at in 1..size { is_kept(kept, at) == is_kept(kept / 2, at - 1) }
  }
}

spec fn keeping(description: [Condition], kept: Int) -> [Condition] {
  decreases description.size
  claim every at, condition in description {
    if is_kept(kept, at) { includes(result, condition) }
  }

  claim every own in result {
    any at, condition in description { is_kept(kept, at) and identical(own, condition) }
  }

  last = description.last() else return []
  rest = keeping(description[..description.size - 1], kept)
  if is_kept(kept, description.size - 1) { rest + [last] } else { rest }
}

proof fn same_records_same_score(
  dataset: Dataset,
  description: [Condition],
  kept: Int,
  other: [Condition],
  direction: Direction,
) {
  require every record in 0..dataset.hits.total {
    fits_keeping(dataset, record, description, kept) == dataset.fits(record, other)
  }

  claim score_keeping(dataset, description, kept, direction)
    == best.score_of(dataset, other, direction)
}

proof fn keeping_fewer_scores_less(
  dataset: Dataset,
  description: [Condition],
  kept: Int,
  direction: Direction,
) {
  require dataset.offers_in_order(description),
    best.beats_all_shorter(dataset, description, direction)
  require 0 <= kept < (1 << description.size) - 1
  claim score_keeping(dataset, description, kept, direction)
    < best.score_of(dataset, description, direction)

  spec shorter = best.Description { conditions: keeping(description, kept) }
  only_whole_keeps_all(kept, description.size)
  prove every j in 0..description.size {
    every i in 0..j { not identical(description[i], description[j]) }
  }

  prove best.is_made_from_fewer(shorter.conditions, description)
  same_records_same_score(dataset, description, kept, shorter.conditions, direction)
}

pub proof fn qualifying_passes_checks(
  dataset: Dataset,
  description: [Condition],
  criteria: Criteria,
) {
  require best.qualifies(dataset, description, criteria)
  claim passes_checks(dataset, description, criteria.min_size, criteria.direction)

  spec whole = (1 << description.size) - 1
  only_whole_keeps_all(whole, description.size)
  same_records_same_score(dataset, description, whole, description, criteria.direction)
  prove every kept in 0..whole {
    score_keeping(dataset, description, kept, criteria.direction)
      < best.score_of(dataset, description, criteria.direction)
  } by {
    keeping_fewer_scores_less(dataset, description, kept, criteria.direction)
  }
}
