// Shares the records out among a list of descriptions, so that each record counts once.

import ./condition { Condition }
import ./dataset { Dataset }

// A row takes the records that fit its description and that no earlier row took.
pub data Row {
  // The last row has none, and so takes everything else.
  conditions: List<Condition>,
  // How many of all the records fit the conditions. It's none for the last row.
  fits: Size?,
  // These three are of the records that the row took. The positions ascend.
  size: Size,
  hits: Size,
  positions: List<Size>,
  // How many more hits the row took than it would have at the last row's rate. It's none for the
  // last row, and for every row if the last took nothing.
  extra: F64?,
}

pub data Breakdown {
  // These two are the counts of all the records.
  size: Size,
  hits: Size,
  // The known descriptions, and then everything else.
  rows: List<Row>,
}

// The share of the row's records that are hits, or none if it took nothing.
pub fn Row.rate(self) -> F64? {
  if @size == 0 { none } else { F64(@hits) / F64(@size) }
}

pub fn build(dataset: Dataset, descriptions: [List<Condition>]) -> Breakdown {
  var left = List.filled_by(dataset.hits.total, record => Size(record))
  var rows = List<Row>()
  for conditions in descriptions { rows.push(take_row(dataset, conditions, edit left)) }

  rest = take_row(dataset, [], edit left)
  for edit row in rows { row.extra = extra_hits(row, rest) }
  rows.push(Row { ..rest, fits: none })
  Breakdown { size: dataset.hits.total, hits: dataset.hits.count(), rows }
}

// Moves the records that fit a description from those that are left to a new row.
fn take_row(dataset: Dataset, conditions: [Condition], edit left: List<Size>) -> Row {
  fitting = dataset.filter(conditions)
  positions = left.filter(record => fitting.has(record))
  left.retain(record => not fitting.has(record))
  Row {
    conditions,
    fits: fitting.count(),
    size: positions.size,
    hits: positions.count(record => dataset.hits.has(record)),
    positions,
    extra: none,
  }
}

// It subtracts whole numbers, so a row at just the last row's rate has an extra of exactly 0.
fn extra_hits(row: Row, rest: Row) -> F64? {
  if rest.size == 0 { return none }
  F64(i128(row.hits) * rest.size - i128(row.size) * rest.hits) / F64(rest.size)
}
