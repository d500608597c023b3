// Shares the records out among separate causes, so that each record counts once.

part printing/breakdown, proofs/breakdown

import ./best_cause { has_cause, hits_among, is_next_cause, size_among }
import ./cause
import ./condition { Condition }
import ./criteria { CauseCriteria }
import ./dataset { Dataset, Problem }
import ./selection { Selection }

// A row takes the records that fit its description and that no earlier row took.
pub data Row {
  // The last row has none, and so takes everything else.
  conditions: List<Condition>,
  // How many of all the records fit the conditions. It's none for the last row.
  fits: Size?,
  // These three are of the records that the row took. The positions ascend.
  size: Size,
  hits: Size,
  positions: List<Size>,
  // How many more hits the row took than it would have at the last row's rate. It's none for the
  // last row, and for every row if the last took nothing.
  extra: F64?,
  // How far a found cause stood out among the records that were left. It's none for other rows.
  strength: F64?,
}

// The share of the row's records that are hits, or none if it took nothing.
pub fn Row.rate(self) -> F64? {
  if @size == 0 { none } else { F64(@hits) / F64(@size) }
}

pub data Breakdown {
  // These two are the counts of all the records.
  size: Size,
  hits: Size,
  // The known descriptions, then the causes that were found, and then everything else.
  rows: List<Row>,
  // Says whether allowing one more cause would have listed one.
  has_more: Bool,
}

pub fn build(
  dataset: Dataset,
  known: [List<Condition>],
  max_causes: Size,
  criteria: CauseCriteria,
) -> Breakdown {
  claim succeeds == every description in known { can_be_known(dataset, description) }
  claim if succeeds { has_true_counts(result, dataset) and adds_up(result) }
  claim if succeeds { has_right_rows(result, dataset, known, max_causes, criteria) }

  var left = List.filled_by(dataset.hits.total, record => Size(record))
  var rows = List<Row>()
  for at, conditions in known {
    invariant rows.size == at and is_under_way(rows, left, dataset, known, criteria)
    invariant every description in known[..at] { can_be_known(dataset, description) }

    if conditions.is_empty() { fail Problem.empty_description(at) }
    rows.push(take_row(dataset, conditions, none, edit left))
    proof one_more_row(rows, left, dataset, known, criteria)
  }

  var next = cause.next(dataset, left, criteria)
  while rows.size - known.size < max_causes and next is some(found) {
    invariant is_under_way(rows, left, dataset, known, criteria)
    invariant known.size <= rows.size <= known.size + max_causes
    invariant (next is not none) == has_cause(dataset, left, criteria)
    invariant if next is some(best) { is_next_cause(dataset, left, best.conditions, criteria) }

    proof best_cause.cause_is_real(dataset, left, found.conditions, criteria)
    rows.push(take_row(dataset, found.conditions, found.strength, edit left))
    proof one_more_row(rows, left, dataset, known, criteria)
    next = cause.next(dataset, left, criteria)
  }

  spec listed = rows
  spec unlisted = left
  rest = take_row(dataset, [], none, edit left)
  for edit row in rows { row.extra = extra_hits(row, rest) }
  rows.push(Row { ..rest, fits: none })
  breakdown = Breakdown {
    size: dataset.hits.total,
    hits: dataset.hits.count(),
    rows,
    has_more: next is not none,
  }

  proof last_row_completes_it(breakdown, listed, unlisted, dataset, known, criteria)
  breakdown
}

// Moves the records that fit a description from those that are left to a new row.
fn take_row(
  dataset: Dataset,
  conditions: [Condition],
  strength: F64?,
  edit left: List<Size>,
) -> Row {
  proved require every record in left { record < dataset.hits.total }
  claim succeeds == every condition in conditions { dataset.can_test(condition) }
  claim if succeeds {
    identical(result.conditions, conditions)
      and identical(result.strength, strength)
      and result.extra is none
      and result.fits == dataset.count_fitting(conditions)
      and is_taken_from(result, dataset, old left)
      and left == left_after(dataset, old left, conditions)
  }

  fitting = dataset.filter(conditions)
  proof selection_splits(dataset, left, conditions, fitting)
  positions = left.filter(record => fitting.has(record))
  prove positions == left.filter(record => fitting.picks(record))
  prove positions.count(record => dataset.hits.has(record))
    == positions.count(record => dataset.hits.picks(record))
  left.retain(record => not fitting.has(record))
  prove left == (old left).filter(record => not fitting.picks(record))
  Row {
    conditions,
    fits: fitting.count(),
    size: positions.size,
    hits: positions.count(record => dataset.hits.has(record)),
    positions,
    extra: none,
    strength,
  }
}

// It subtracts whole numbers, so a row at just the last row's rate has an extra of exactly 0.
fn extra_hits(row: Row, rest: Row) -> F64? {
  if rest.size == 0 { return none }
  F64(i128(row.hits) * rest.size - i128(row.size) * rest.hits) / F64(rest.size)
}

// The claims are written in these terms, which speak of one record at a time.

pub spec fn can_be_known(dataset: Dataset, description: [Condition]) -> Bool {
  description.size > 0 and every condition in description { dataset.can_test(condition) }
}

spec fn fits_none(dataset: Dataset, record: Int, rows: [Row]) -> Bool {
  every row in rows { not dataset.fits(record, row.conditions) }
}

spec fn left_by(dataset: Dataset, rows: [Row]) -> [Int] {
  range_list(0, dataset.hits.total).filter(record => fits_none(dataset, record, rows))
}

spec fn fitting_among(dataset: Dataset, left: [Int], description: [Condition]) -> [Int] {
  left.filter(record => dataset.fits(record, description))
}

spec fn is_taken_from(row: Row, dataset: Dataset, left: [Int]) -> Bool {
  row.positions == fitting_among(dataset, left, row.conditions)
    and row.size == size_among(dataset, left, row.conditions)
    and row.hits == hits_among(dataset, left, row.conditions)
}

pub spec fn has_true_counts(breakdown: Breakdown, dataset: Dataset) -> Bool {
  breakdown.size == dataset.hits.total
    and breakdown.hits == range_list(0, breakdown.size).count(record => dataset.hits.picks(record))
    and every at, row in breakdown.rows {
      is_taken_from(row, dataset, left_by(dataset, breakdown.rows[..at]))
    }
}

pub spec fn adds_up(breakdown: Breakdown) -> Bool {
  breakdown.rows.sum(row => row.size) == breakdown.size
    and breakdown.rows.sum(row => row.hits) == breakdown.hits
    and every record in 0..breakdown.size { rows_holding(breakdown.rows, record) == 1 }
}

spec fn rows_holding(rows: [Row], record: Int) -> Int {
  rows.count(row => row.positions.has(record))
}

// Says whether a row other than the last is the one that belongs at this position.
spec fn is_in_place(
  row: Row,
  at: Int,
  dataset: Dataset,
  left: [Int],
  known: [List<Condition>],
  criteria: CauseCriteria,
) -> Bool {
  row.fits is some(fits)
    and fits == dataset.count_fitting(row.conditions)
    and if known.get(at) is some(given) {
      identical(row.conditions, given) and row.strength is none
    } else {
      is_next_cause(dataset, left, row.conditions, criteria)
        and row.strength is not none
        and row.size >= max(criteria.group.min_size, 1)
    }
}

pub spec fn has_right_rows(
  breakdown: Breakdown,
  dataset: Dataset,
  known: [List<Condition>],
  max_causes: Int,
  criteria: CauseCriteria,
) -> Bool {
  rows = breakdown.rows
  last = rows.size - 1
  known.size <= last <= known.size + max_causes
    and (every at in 0..last {
      is_in_place(rows[at], at, dataset, left_by(dataset, rows[..at]), known, criteria)
    })
    and rows[last].conditions.is_empty()
    and rows[last].fits is none
    and rows[last].strength is none
    and breakdown.has_more == has_cause(dataset, left_by(dataset, rows[..last]), criteria)
    and if breakdown.has_more { last == known.size + max_causes }
}
