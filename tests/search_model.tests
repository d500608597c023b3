// Compares a search with its model.
import random
import subgroups { Direction, Group, Report }
import ./helpers/cases { Case, random_cases, spread_out, study_of }
import ./helpers/queries { Few, Quarters, Query, limits_of, with_random_limits }
import ./models/search { fitting, model_conditions, model_groups }

fn search(cases: [Case], query: Query, top: Int) -> Report {
  study_of(cases, query.band_count)
    .search(query.min_size, top, query.max_conditions, query.direction, limits_of(query))
}

fn expect_model_agrees(cases: [Case], query: Query, top: Int) -> Report {
  report = search(cases, query, top)
  expect report.size == cases.size and report.hits == cases.count(case => case.is_hit)

  conditions = model_conditions(cases, query.band_count)
  expect report.groups == model_groups(cases, conditions, query, top)

  study = study_of(cases, query.band_count)
  expect study.conditions() == conditions
  for group in report.groups {
    expect study.matching(group.conditions) == fitting(cases, group.conditions)
  }

  report
}

test "a search agrees with the model on any few cases" (
  cases: List<Case>,
  min_size: Few,
  top: Few,
  max_conditions: Few,
  direction: Direction,
) {
  query = Query { min_size, max_conditions, direction }
  _ = expect_model_agrees(cases.first_items(24), query, top * top)
}

test "a search agrees with the model where features act together" {
  set_time_limit(120s)
  var lengths = Set<Int>()
  for seed in 0..240 {
    var rng = random.new(seed)
    cases = random_cases(edit rng, [12, 40, 130, 400][seed % 4])
    query = Query {
      min_size: rng.below(1 + cases.size / rng.between(3, 20)),
      max_conditions: rng.between(2, 4),
      direction: Direction.all[seed % 3],
    }

    top = [1, 2, 5, 20, 60][seed % 5]
    for group in expect_model_agrees(cases, query, top).groups {
      lengths.add(group.conditions.size)
    }
  }

  expect lengths == Set.of([1, 2, 3, 4])
}

test "a search with limits agrees with the model on any few cases" (
  cases: List<Case>,
  min_size: Few,
  top: Few,
  direction: Direction,
  lowest: Quarters,
  highest: Quarters,
) {
  query = Query {
    min_size,
    max_conditions: 2,
    direction,
    lowest: 25 * lowest,
    highest: 25 * highest,
  }

  _ = expect_model_agrees(cases.first_items(24), query, top)
}

test "a search with limits agrees with the model where features act together" {
  set_time_limit(120s)
  var moved_up = Set<Int>(), at_a_limit = 0
  for seed in 0..180 {
    var rng = random.new(seed)
    cases = random_cases(edit rng, [12, 40, 130, 300][seed % 4])
    unlimited = Query {
      min_size: rng.below(1 + cases.size / 10),
      max_conditions: rng.between(2, 4),
      direction: Direction.all[seed % 3],
    }

    top = [1, 2, 3, 5, 20][seed % 5]
    query = with_random_limits(unlimited, edit rng)
    before = search(cases, unlimited, top).groups.map(group => group.conditions)
    for group in expect_model_agrees(cases, query, top).groups {
      if not before.has(group.conditions) { moved_up.add(group.conditions.size) }
      if 0 < group.hits < group.size and 100 * group.hits == query.lowest * group.size {
        at_a_limit += 1
      }
    }
  }

  expect moved_up == Set.of([1, 2, 3, 4]) and at_a_limit > 0
}

test "a search agrees with the model where some categories are rare" {
  set_time_limit(120s)
  query = Query { min_size: 2, max_conditions: 3, direction: each(Direction.all) }
  var listed = List<Group>()
  for seed in 0..4 {
    var rng = random.new(seed)
    var cases = List.filled_by(1200, at => {
      Case {
        x: :minus_zero,
        kind: "0",
        a: true,
        b: rng.chance(0.5),
        c: rng.chance(0.5),
        is_hit: at % 2 == 0,
      }
    })

    for at in 0..60 { cases[at].kind = "{1 + rng.below(15)}" }
    listed.append(expect_model_agrees(cases, query, top: 30).groups)
  }

  expect listed.any(group => group.size == 2 and group.conditions.size > 1)
}

test "a search agrees with the model where bands have to be chosen" {
  set_time_limit(120s)
  var listed = List<Group>()
  for seed in 0..36 {
    var rng = random.new(seed)
    var cases = random_cases(edit rng, [30, 150][seed % 2])
    spread_out(edit cases, edit rng)
    query = Query {
      min_size: rng.below(10),
      max_conditions: 3,
      direction: Direction.all[seed % 3],
      band_count: rng.between(2, 10),
    }

    listed.append(expect_model_agrees(cases, query, top: 12).groups)
  }

  expect listed.any(group => group.conditions.count(condition => condition.feature == "x") == 2)
  expect listed.any(group => group.description().contains("x >= {F64.infinity()}"))
}

test "the order of the cases doesn't matter" (seed: u32, direction: Direction, is_spread: Bool) {
  var rng = random.new(seed)
  var cases = random_cases(edit rng, 30)
  if is_spread { spread_out(edit cases, edit rng) }
  query = Query { min_size: 2, max_conditions: 3, direction }
  before = search(cases, query, top: 8)
  rng.shuffle(edit cases)
  expect search(cases, query, top: 8) == before

  // The text tells -0 from 0, which == doesn't.
  expect search(cases, query, top: 8).text() == before.text()
}

fn standings(report: Report) -> List<(F64, Int, Size)> {
  report.groups.map(group => (group.excess.abs(), group.conditions.size, group.size))
}

test "which way round a flag is written doesn't decide how large a listed group is" (
  seed: u32,
  top: Few,
  direction: Direction,
) {
  var rng = random.new(seed)
  cases = random_cases(edit rng, 30)
  opposites = cases.map(case => Case { ..case, a: case.a.map(a => not a), b: not case.b })
  query = Query { min_size: 2, max_conditions: 3, direction }
  expect standings(search(opposites, query, top)) == standings(search(cases, query, top))
}
