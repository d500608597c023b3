// Compares a breakdown with its model.
import random
import subgroups { Breakdown, Condition, Direction, Row }
import ./helpers/cases { Case, random_cases, spread_out, study_of }
import ./helpers/queries { Few, Quarters, Query, Request, limits_of, with_random_limits }
import ./models/breakdown { model_breakdown }
import ./models/search { model_conditions }

fn break_down(cases: [Case], request: Request) -> Breakdown {
  query = request.query
  study_of(cases, query.band_count).breakdown(
    query.min_size,
    request.max_causes,
    query.max_conditions,
    query.direction,
    request.min_strength,
    request.known,
    limits_of(query),
  )
}

// The model works out the two floats as the rules word them, so their last digits can differ.
fn is_close(a: F64?, b: F64?) -> Bool {
  if a is some(x) and b is some(y) { (x - y).abs() < 1e-9 } else { a == b }
}

fn expect_model_agrees(cases: [Case], request: Request) -> Breakdown {
  (actual, model) = (break_down(cases, request), model_breakdown(cases, request))
  expect (actual.size, actual.hits, actual.has_more) == (model.size, model.hits, model.has_more)
  expect actual.rows.size == model.rows.size
  for at, row in actual.rows {
    expected = model.rows[at]
    expect row == Row { ..expected, extra: row.extra, strength: row.strength }
    expect is_close(row.extra, expected.extra) and is_close(row.strength, expected.strength)
    if row.strength is some(strength) { expect strength >= F64(request.min_strength) }
  }

  actual
}

// They come from other cases, so the study may not offer their cuts and categories.
fn random_known(edit rng: random.Rng) -> List<List<Condition>> {
  var others = random_cases(edit rng, 50)
  spread_out(edit others, edit rng)
  conditions = model_conditions(others, 4)
  List.filled_by(rng.below(3), _ => {
    List.filled_by(1 + rng.below(2), _ => conditions[rng.below(conditions.size)])
  })
}

test "a breakdown agrees with the model on any few cases" (
  cases: List<Case>,
  min_size: Few,
  max_causes: Few,
  max_conditions: Few,
  min_strength: Few,
  direction: Direction,
) {
  query = Query { min_size, max_conditions, direction }
  _ = expect_model_agrees(cases.first_items(24), Request { query, max_causes, min_strength })
}

test "a breakdown agrees with the model where features act together" {
  set_time_limit(120s)
  var results = List<Breakdown>()
  for seed in 0..120 {
    var rng = random.new(seed)
    var cases = random_cases(edit rng, [12, 40, 130, 300][seed % 4])
    if rng.chance(0.3) { spread_out(edit cases, edit rng) }
    query = Query {
      min_size: rng.below(1 + cases.size / 10),
      max_conditions: rng.between(1, 3),
      direction: Direction.all[seed % 3],
      band_count: rng.between(2, 5),
    }

    request = Request {
      query,
      max_causes: [0, 1, 2, 5, 20][seed % 5],
      min_strength: rng.below(4),
      known: random_known(edit rng),
    }

    results.push(expect_model_agrees(cases, request))
  }

  expect results.any(result => result.has_more)
  expect results.any(result => result.rows.count(row => row.strength is not none) >= 5)
  expect results.any(result => {
    result.rows.any(
      row => row.strength is not none and row.conditions.size == 3 and row.fits != row.size
    )
  })
}

test "a breakdown with limits agrees with the model on any few cases" (
  cases: List<Case>,
  min_size: Few,
  max_causes: Few,
  direction: Direction,
  lowest: Quarters,
  highest: Quarters,
) {
  query = Query {
    min_size,
    max_conditions: 2,
    direction,
    lowest: 25 * lowest,
    highest: 25 * highest,
  }

  _ = expect_model_agrees(cases.first_items(24), Request { query, max_causes, min_strength: 0 })
}

test "a breakdown with limits agrees with the model where features act together" {
  set_time_limit(120s)
  var changed = List<Breakdown>()
  for seed in 0..120 {
    var rng = random.new(seed)
    cases = random_cases(edit rng, [12, 40, 130, 300][seed % 4])
    query = Query {
      min_size: rng.below(1 + cases.size / 10),
      max_conditions: rng.between(1, 3),
      direction: Direction.all[seed % 3],
    }

    unlimited = Request {
      query,
      max_causes: [0, 1, 2, 5, 20][seed % 5],
      min_strength: rng.below(3),
      known: random_known(edit rng),
    }

    request = Request { ..unlimited, query: with_random_limits(query, edit rng) }
    result = expect_model_agrees(cases, request)
    if result != break_down(cases, unlimited) { changed.push(result) }
  }

  expect changed.any(result => result.has_more)
  expect changed.any(result => result.rows.count(row => row.strength is not none) >= 3)
}

test "the order of the cases changes only a breakdown's positions" (
  seed: u32,
  direction: Direction,
) {
  var rng = random.new(seed)
  var cases = random_cases(edit rng, 40)
  if rng.chance(0.5) { spread_out(edit cases, edit rng) }
  query = Query { min_size: 2, max_conditions: 3, direction }
  request = Request { query, max_causes: 4, min_strength: 1, known: random_known(edit rng) }
  before = break_down(cases, request).text()
  rng.shuffle(edit cases)
  expect break_down(cases, request).text() == before
}
