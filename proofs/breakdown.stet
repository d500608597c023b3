// Why rows that are taken one at a time make a true breakdown.

part of breakdown

// Says whether the rows so far are right, and `left` has the records that they didn't take.
spec fn is_under_way(
  rows: [Row],
  left: [Int],
  dataset: Dataset,
  known: [List<Condition>],
  criteria: CauseCriteria,
) -> Bool {
  opaque
  left == left_by(dataset, rows)
    and rows.sum(row => row.size) + left.size == dataset.hits.total
    and rows.sum(row => row.hits) + left.count(record => dataset.hits.picks(record))
      == range_list(0, dataset.hits.total).count(record => dataset.hits.picks(record))
    and (every record in 0..dataset.hits.total {
      rows_holding(rows, record) + Int(left.has(record)) == 1
    })
    and every at, row in rows {
      is_taken_from(row, dataset, left_by(dataset, rows[..at]))
        and is_in_place(row, at, dataset, left_by(dataset, rows[..at]), known, criteria)
    }
}

spec fn left_after(dataset: Dataset, left: [Int], description: [Condition]) -> [Int] {
  left.filter(record => not dataset.fits(record, description))
}

proof fn selection_splits(
  dataset: Dataset,
  left: [Int],
  description: [Condition],
  fitting: Selection,
) {
  require every record in left { fitting.picks(record) == dataset.fits(record, description) }

  spec taken = left.filter(record => fitting.picks(record))
  claim taken == fitting_among(dataset, left, description)
  claim taken.size == size_among(dataset, left, description)
  claim taken.count(record => dataset.hits.picks(record)) == hits_among(dataset, left, description)
  claim left.filter(record => not fitting.picks(record)) == left_after(dataset, left, description)
}

proof fn same_conditions_leave_the_same(dataset: Dataset, a: [Row], b: [Row]) {
  require a.size == b.size, every at, row in a { identical(row.conditions, b[at].conditions) }
  claim identical(left_by(dataset, a), left_by(dataset, b))

  filter_same(
    range_list(0, dataset.hits.total),
    record => fits_none(dataset, record, a),
    record => fits_none(dataset, record, b),
  )
}

proof fn filter_twice(
  records: [Int],
  first: fn(Int) -> Bool,
  second: fn(Int) -> Bool,
  both: fn(Int) -> Bool,
) {
  require every record in records { both(record) == (first(record) and second(record)) }
  claim identical(records.filter(first).filter(second), records.filter(both))
}

proof fn row_leaves_the_rest(dataset: Dataset, rows: [Row], row: Row) {
  claim identical(
    left_by(dataset, rows + [row]),
    left_after(dataset, left_by(dataset, rows), row.conditions),
  )

  filter_twice(
    range_list(0, dataset.hits.total),
    record => fits_none(dataset, record, rows),
    record => not dataset.fits(record, row.conditions),
    record => fits_none(dataset, record, rows + [row]),
  )
}

proof fn nothing_is_lost(dataset: Dataset, left: [Int], conditions: [Condition]) {
  spec rest = left_after(dataset, left, conditions)
  claim size_among(dataset, left, conditions) + rest.size == left.size
  claim hits_among(dataset, left, conditions) + rest.count(record => dataset.hits.picks(record))
    == left.count(record => dataset.hits.picks(record))
}

proof fn one_more_row(
  rows: [Row],
  left: [Int],
  dataset: Dataset,
  known: [List<Condition>],
  criteria: CauseCriteria,
) {
  require rows.size > 0

  spec row = rows[rows.size - 1]
  spec earlier = rows[..rows.size - 1]
  spec before = left_by(dataset, earlier)

  require is_under_way(earlier, before, dataset, known, criteria)
  require is_taken_from(row, dataset, before),
    is_in_place(row, earlier.size, dataset, before, known, criteria)
  require left == left_after(dataset, before, row.conditions)

  claim is_under_way(rows, left, dataset, known, criteria)

  prove identical(rows, earlier + [row])
  row_leaves_the_rest(dataset, earlier, row)
  nothing_is_lost(dataset, before, row.conditions)
  prove every at in 0..rows.size { identical(rows[..at], earlier[..at]) }
  prove every record in 0..dataset.hits.total {
    rows_holding(rows, record) == rows_holding(earlier, record) + Int(row.positions.has(record))
  }
}

// Filling in the extras changes nothing that the claims speak of.
proof fn last_row_completes_it(
  breakdown: Breakdown,
  rows: [Row],
  left: [Int],
  dataset: Dataset,
  known: [List<Condition>],
  criteria: CauseCriteria,
) {
  require is_under_way(rows, left, dataset, known, criteria), breakdown.rows.size == rows.size + 1
  require every at, row in rows {
    identical(breakdown.rows[at], Row { ..row, extra: breakdown.rows[at].extra })
  }

  spec rest = breakdown.rows[rows.size]

  require rest.conditions.is_empty(), is_taken_from(rest, dataset, left)
  require breakdown.size == dataset.hits.total
  require breakdown.hits
    == range_list(0, dataset.hits.total).count(record => dataset.hits.picks(record))

  claim has_true_counts(breakdown, dataset) and adds_up(breakdown)
  claim left == left_by(dataset, breakdown.rows[..rows.size])
  claim every at in 0..rows.size {
    is_in_place(
      breakdown.rows[at],
      at,
      dataset,
      left_by(dataset, breakdown.rows[..at]),
      known,
      criteria,
    )
  }

  prove every at in 0..=rows.size {
    identical(left_by(dataset, breakdown.rows[..at]), left_by(dataset, rows[..at]))
  } by {
    same_conditions_leave_the_same(dataset, breakdown.rows[..at], rows[..at])
  }

  prove rest.size == left.size, rest.hits == left.count(record => dataset.hits.picks(record))
  prove breakdown.rows[..rows.size].sum(row => row.size) == rows.sum(row => row.size)
  prove breakdown.rows[..rows.size].sum(row => row.hits) == rows.sum(row => row.hits)
  prove every record in 0..dataset.hits.total {
    rows_holding(breakdown.rows, record) == rows_holding(rows, record) + Int(left.has(record))
  } by {
    prove rows_holding(breakdown.rows[..rows.size], record) == rows_holding(rows, record)
  }
}
