// Compares a search with trying every description on the raw records. The model shares nothing
// with the package but the list of conditions to combine.
import random
import subgroups { Condition, Direction, Group, Report, Study }

type Few = Int where 0 <= it <= 3

data Case { x: Few?, kind: u8?, a: Bool?, b: Bool, c: Bool, is_hit: Bool }

data Query { min_size: Int, top: Int, max_conditions: Int, direction: Direction }

fn study_of(cases: [Case]) -> Study<Case> {
  var study = Study.new(cases, case => case.is_hit)
  study.add_number("x", case => case.x.map(x => F64(x)))
  study.add_category("kind", case => case.kind.map(kind => "{kind}"))
  study.add_flag("a", case => case.a)
  study.add_flag("b", case => case.b)
  study.add_flag("c", case => case.c)
  study
}

fn meets(case: Case, condition: Condition) -> Bool {
  match (condition.feature[..], condition.test) {
    ("x", :at_least(cut)) => case.x is some(x) and F64(x) >= cut
    ("x", :below(cut)) => case.x is some(x) and F64(x) < cut
    ("x", :is_missing) => case.x is none
    ("kind", :equals(name)) => case.kind is some(kind) and name.to_int() == Int(kind)
    ("kind", :is_missing) => case.kind is none
    ("a", :flag_is(wanted)) => case.a == wanted
    ("a", :is_missing) => case.a is none
    ("b", :flag_is(wanted)) => case.b == wanted
    ("c", :flag_is(wanted)) => case.c == wanted
    else => panic("{condition} shouldn't be offered")
  }
}

fn fitting(cases: [Case], description: [Condition]) -> List<Case> {
  cases.filter(case => description.all(condition => meets(case, condition)))
}

fn hits_in(cases: [Case]) -> Int { cases.count(case => case.is_hit) }

// This is size * (hits / size - all hits / all cases), times the number of cases.
fn scaled_excess(cases: [Case], group: [Case]) -> Int {
  hits_in(group) * cases.size - group.size * hits_in(cases)
}

// Lists the choices of up to `most` items, with each in the items' own order.
fn choices(items: [Int], most: Int) -> List<List<Int>> {
  var all: List<List<Int>> = [[]]
  for item in items {
    all.append(all.filter(choice => choice.size < most).map(choice => choice + [item]))
  }

  all
}

fn model_groups(cases: [Case], conditions: [Condition], query: Query) -> List<Group> {
  var scores = Map<List<Int>, Int>()
  for choice in choices(List.filled_by(conditions.size, at => at), query.max_conditions) {
    group = fitting(cases, choice.map(at => conditions[at]))
    if group.size < query.min_size { continue }
    excess = scaled_excess(cases, group)
    scores[choice] = match query.direction {
      :higher => excess
      :lower => -excess
      :either => excess.abs()
    }
  }

  var listed = scores.keys().filter(choice => {
    not choice.is_empty()
      and choices(choice, choice.size - 1).all(shorter => scores[shorter] < scores[choice])
  })

  listed.sort()
  listed.sort_by(choice => (-scores[choice], choice.size))
  best = listed.first_items(query.top).map(choice => choice.map(at => conditions[at]))
  best.map(description => {
    group = fitting(cases, description)
    Group {
      conditions: description,
      size: group.size,
      hits: hits_in(group),
      excess: F64(scaled_excess(cases, group)) / F64(cases.size),
      shared: best.map(other => fitting(group, other).size),
    }
  })
}

fn search(cases: [Case], query: Query) -> Report {
  study_of(cases).search(query.min_size, query.top, query.max_conditions, query.direction)
}

fn expect_model_agrees(cases: [Case], query: Query) -> Report {
  report = search(cases, query)
  expect report.size == cases.size and report.hits == hits_in(cases)
  expect report.groups == model_groups(cases, study_of(cases).conditions(), query)
  report
}

// The outcome depends on up to four features together, so that long descriptions get listed.
fn random_cases(edit rng: random.Rng, count: Int) -> List<Case> {
  depth = rng.between(0, 4)
  inside = rng.float()
  outside = if rng.chance(0.5) { 1.0 - inside } else { inside * inside * inside }
  is_copy = rng.chance(0.3)
  List.filled_by(count, _ => {
    x = Few(rng.below(4))
    (a, b) = (rng.chance(0.7), rng.chance(0.7))
    c = if is_copy { b } else { rng.chance(0.6) }
    is_inside = [b, x >= 1, a, c].first_items(depth).all(holds => holds)
    Case {
      x: if rng.chance(0.05) { none } else { x },
      kind: if rng.chance(0.01) { none } else { u8(min(rng.below(4), rng.below(4))) },
      a: if rng.chance(0.01) { none } else { a },
      b,
      c,
      is_hit: rng.chance(if is_inside { inside } else { outside }),
    }
  })
}

test "a search agrees with the model on any few cases" (
  cases: List<Case>,
  min_size: Few,
  top: Few,
  max_conditions: Few,
  direction: Direction,
) {
  _ = expect_model_agrees(cases.first_items(24), Query {
    min_size,
    top: top * top,
    max_conditions,
    direction,
  })
}

test "a search agrees with the model where features act together" {
  set_time_limit(120s)
  var lengths = Set<Int>()
  for seed in 0..240 {
    var rng = random.new(seed)
    cases = random_cases(edit rng, [12, 40, 130, 400][seed % 4])
    query = Query {
      min_size: rng.below(1 + cases.size / rng.between(3, 20)),
      top: [1, 2, 5, 20, 60][seed % 5],
      max_conditions: rng.between(2, 4),
      direction: Direction.all[seed % 3],
    }

    for group in expect_model_agrees(cases, query).groups { lengths.add(group.conditions.size) }
  }

  expect lengths == Set.of([1, 2, 3, 4])
}

test "a search agrees with the model where some categories are rare" {
  set_time_limit(120s)
  query = Query { min_size: 2, top: 30, max_conditions: 3, direction: each(Direction.all) }
  var listed = List<Group>()
  for seed in 0..4 {
    var rng = random.new(seed)
    var cases = List.filled_by(1200, at => {
      Case { x: 0, kind: 0, a: true, b: rng.chance(0.5), c: rng.chance(0.5), is_hit: at % 2 == 0 }
    })

    for at in 0..60 { cases[at].kind = u8(1 + rng.below(15)) }
    listed.append(expect_model_agrees(cases, query).groups)
  }

  expect listed.any(group => group.size == 2 and group.conditions.size > 1)
}

test "the order of the cases doesn't matter" (seed: u32, direction: Direction) {
  var rng = random.new(seed)
  var cases = random_cases(edit rng, 30)
  query = Query { min_size: 2, top: 8, max_conditions: 3, direction }
  before = search(cases, query)
  rng.shuffle(edit cases)
  expect search(cases, query) == before
}
