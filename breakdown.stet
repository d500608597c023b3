// Shares the records out among separate causes, so that each record counts once.

part breakdown_text

import ./cause { Criteria }
import ./condition { Condition }
import ./dataset { Dataset, Problem }

// A row takes the records that fit its description and that no earlier row took.
pub data Row {
  // The last row has none, and so takes everything else.
  conditions: List<Condition>,
  // How many of all the records fit the conditions. It's none for the last row.
  fits: Size?,
  // These three are of the records that the row took. The positions ascend.
  size: Size,
  hits: Size,
  positions: List<Size>,
  // How many more hits the row took than it would have at the last row's rate. It's none for the
  // last row, and for every row if the last took nothing.
  extra: F64?,
  // How far a found cause stood out among the records that were left. It's none for other rows.
  strength: F64?,
}

pub data Breakdown {
  // These two are the counts of all the records.
  size: Size,
  hits: Size,
  // The known descriptions, then the causes that were found, and then everything else.
  rows: List<Row>,
  // Says whether allowing one more cause would have listed one.
  has_more: Bool,
}

pub fn build(
  dataset: Dataset,
  known: [List<Condition>],
  max_causes: Size,
  criteria: Criteria,
) -> Breakdown {
  var left = List.filled_by(dataset.hits.total, record => Size(record))
  var rows = List<Row>()
  for at, conditions in known {
    if conditions.is_empty() { fail Problem.empty_description(at) }
    rows.push(take_row(dataset, conditions, none, edit left))
  }

  var next = cause.next(dataset, left, criteria)
  while rows.size - known.size < max_causes and next is some(found) {
    rows.push(take_row(dataset, found.conditions, found.strength, edit left))
    next = cause.next(dataset, left, criteria)
  }

  rest = take_row(dataset, [], none, edit left)
  for edit row in rows { row.extra = extra_hits(row, rest) }
  rows.push(Row { ..rest, fits: none })
  Breakdown {
    size: dataset.hits.total,
    hits: dataset.hits.count(),
    rows,
    has_more: next is not none,
  }
}

// Moves the records that fit a description from those that are left to a new row.
fn take_row(
  dataset: Dataset,
  conditions: [Condition],
  strength: F64?,
  edit left: List<Size>,
) -> Row {
  fitting = dataset.filter(conditions)
  positions = left.filter(record => fitting.has(record))
  left.retain(record => not fitting.has(record))
  Row {
    conditions,
    fits: fitting.count(),
    size: positions.size,
    hits: positions.count(record => dataset.hits.has(record)),
    positions,
    extra: none,
    strength,
  }
}

// It subtracts whole numbers, so a row at just the last row's rate has an extra of exactly 0.
fn extra_hits(row: Row, rest: Row) -> F64? {
  if rest.size == 0 { return none }
  F64(i128(row.hits) * rest.size - i128(row.size) * rest.hits) / F64(rest.size)
}
