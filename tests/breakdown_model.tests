// Compares a breakdown with running the model's search on the raw records that are left.
import random
import subgroups { Breakdown, Condition, Direction, Group, Row }
import ./model {
  Case, Few, Quarters, Query, fitting, hits_in, limits_of, model_conditions, model_groups,
  random_cases, spread_out, study_of, with_random_limits,
}

// The query's `top` is the most causes to find.
data Request { query: Query, min_strength: Size, known: List<List<Condition>> = [] }

// Says which row each case is in. One that fits no description is in the row after the last.
fn rows_of(cases: [Case], descriptions: [List<Condition>]) -> List<Int> {
  fits = descriptions.map(description => Set.of(fitting(cases, description)))
  List.filled_by(cases.size, at => fits.find_where(set => set.has(at)) else descriptions.size)
}

fn positions_in(rows: [Int], row: Int) -> List<Size> {
  List.filled_by(rows.size, at => Size(at)).filter(at => rows[at] == row)
}

// Compares the squares, which are whole numbers once both are multiplied by the records squared.
fn is_strong_enough(group: Group, left: [Case], least: Int) -> Bool {
  hits = left.count(case => case.is_hit)
  excess = group.hits * left.size - group.size * hits
  4 * excess * excess >= least * least * hits * (left.size - hits) * left.size
}

fn model_strength(group: Group, left: [Case]) -> F64 {
  hits = left.count(case => case.is_hit)
  group.excess.abs() / (0.5 * (F64(hits * (left.size - hits)) / F64(left.size)).sqrt())
}

fn model_breakdown(cases: [Case], request: Request) -> Breakdown {
  conditions = model_conditions(cases, request.query.band_count)
  var descriptions = copy request.known, has_more = false
  var strengths = List.filled<F64?>(descriptions.size, none)
  for found in 0..=request.query.top {
    left = positions_in(rows_of(cases, descriptions), descriptions.size).map(at => cases[at])
    [group] = model_groups(left, conditions, Query { ..request.query, top: 1 }) else break
    if not is_strong_enough(group, left, request.min_strength) { break }
    if found == request.query.top {
      has_more = true
    } else {
      descriptions.push(group.conditions)
      strengths.push(model_strength(group, left))
    }
  }

  rows = model_rows(cases, descriptions, strengths)
  Breakdown { size: cases.size, hits: cases.count(case => case.is_hit), rows, has_more }
}

fn model_rows(cases: [Case], descriptions: [List<Condition>], strengths: [F64?]) -> List<Row> {
  row_of = rows_of(cases, descriptions)
  rest = positions_in(row_of, descriptions.size)
  rest_rate = F64(hits_in(cases, rest)) / F64(rest.size)
  List.filled_by(descriptions.size + 1, at => {
    positions = positions_in(row_of, at)
    (size, hits) = (positions.size, hits_in(cases, positions))
    is_last = at == descriptions.size
    Row {
      conditions: if is_last { [] } else { descriptions[at] },
      fits: if is_last { none } else { fitting(cases, descriptions[at]).size },
      size,
      hits,
      positions,
      extra: if is_last or rest.is_empty() { none } else { F64(hits) - F64(size) * rest_rate },
      strength: if is_last { none } else { strengths[at] },
    }
  })
}

fn break_down(cases: [Case], request: Request) -> Breakdown {
  query = request.query
  study_of(cases, query.band_count).breakdown(
    query.min_size,
    query.top,
    query.max_conditions,
    query.direction,
    request.min_strength,
    request.known,
    limits_of(query),
  )
}

// The model works out the two floats as the rules word them, so their last digits can differ.
fn is_close(a: F64?, b: F64?) -> Bool {
  if a is some(x) and b is some(y) { (x - y).abs() < 1e-9 } else { a == b }
}

fn expect_model_agrees(cases: [Case], request: Request) -> Breakdown {
  (actual, model) = (break_down(cases, request), model_breakdown(cases, request))
  expect (actual.size, actual.hits, actual.has_more) == (model.size, model.hits, model.has_more)
  expect actual.rows.size == model.rows.size
  for at, row in actual.rows {
    expected = model.rows[at]
    expect row == Row { ..expected, extra: row.extra, strength: row.strength }
    expect is_close(row.extra, expected.extra) and is_close(row.strength, expected.strength)
    if row.strength is some(strength) { expect strength >= F64(request.min_strength) }
  }

  actual
}

// They come from other cases, so the study may not offer their cuts and categories.
fn random_known(edit rng: random.Rng) -> List<List<Condition>> {
  var others = random_cases(edit rng, 50)
  spread_out(edit others, edit rng)
  conditions = model_conditions(others, 4)
  List.filled_by(rng.below(3), _ => {
    List.filled_by(1 + rng.below(2), _ => conditions[rng.below(conditions.size)])
  })
}

test "a breakdown agrees with the model on any few cases" (
  cases: List<Case>,
  min_size: Few,
  max_causes: Few,
  max_conditions: Few,
  min_strength: Few,
  direction: Direction,
) {
  query = Query { min_size, top: max_causes, max_conditions, direction }
  _ = expect_model_agrees(cases.first_items(24), Request { query, min_strength })
}

test "a breakdown agrees with the model where features act together" {
  set_time_limit(120s)
  var results = List<Breakdown>()
  for seed in 0..120 {
    var rng = random.new(seed)
    var cases = random_cases(edit rng, [12, 40, 130, 300][seed % 4])
    if rng.chance(0.3) { spread_out(edit cases, edit rng) }
    query = Query {
      min_size: rng.below(1 + cases.size / 10),
      top: [0, 1, 2, 5, 20][seed % 5],
      max_conditions: rng.between(1, 3),
      direction: Direction.all[seed % 3],
      band_count: rng.between(2, 5),
    }

    request = Request { query, min_strength: rng.below(4), known: random_known(edit rng) }
    results.push(expect_model_agrees(cases, request))
  }

  expect results.any(result => result.has_more)
  expect results.any(result => result.rows.count(row => row.strength is not none) >= 5)
  expect results.any(result => {
    result.rows.any(
      row => row.strength is not none and row.conditions.size == 3 and row.fits != row.size
    )
  })
}

test "a breakdown with limits agrees with the model on any few cases" (
  cases: List<Case>,
  min_size: Few,
  max_causes: Few,
  direction: Direction,
  lowest: Quarters,
  highest: Quarters,
) {
  query = Query {
    min_size,
    top: max_causes,
    max_conditions: 2,
    direction,
    lowest: 25 * lowest,
    highest: 25 * highest,
  }

  _ = expect_model_agrees(cases.first_items(24), Request { query, min_strength: 0 })
}

test "a breakdown with limits agrees with the model where features act together" {
  set_time_limit(120s)
  var changed = List<Breakdown>()
  for seed in 0..120 {
    var rng = random.new(seed)
    cases = random_cases(edit rng, [12, 40, 130, 300][seed % 4])
    query = Query {
      min_size: rng.below(1 + cases.size / 10),
      top: [0, 1, 2, 5, 20][seed % 5],
      max_conditions: rng.between(1, 3),
      direction: Direction.all[seed % 3],
    }

    unlimited = Request { query, min_strength: rng.below(3), known: random_known(edit rng) }
    request = Request { ..unlimited, query: with_random_limits(query, edit rng) }
    result = expect_model_agrees(cases, request)
    if result != break_down(cases, unlimited) { changed.push(result) }
  }

  expect changed.any(result => result.has_more)
  expect changed.any(result => result.rows.count(row => row.strength is not none) >= 3)
}

test "the order of the cases changes only a breakdown's positions" (
  seed: u32,
  direction: Direction,
) {
  var rng = random.new(seed)
  var cases = random_cases(edit rng, 40)
  if rng.chance(0.5) { spread_out(edit cases, edit rng) }
  query = Query { min_size: 2, top: 4, max_conditions: 3, direction }
  request = Request { query, min_strength: 1, known: random_known(edit rng) }
  before = break_down(cases, request).text()
  rng.shuffle(edit cases)
  expect break_down(cases, request).text() == before
}
