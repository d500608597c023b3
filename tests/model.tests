// Compares a search with trying every description on the raw records. The model shares nothing
// with the package, not even the list of conditions to combine.
import random
import subgroups { BandCount, Condition, Direction, Group, RateLimits, Report, Study, Test }
import ./cuts { Amount, model_cuts }

pub type Few = Int where 0 <= it <= 3

pub data Case { x: Amount?, kind: Text?, a: Bool?, b: Bool, c: Bool, is_hit: Bool }

pub data Query {
  min_size: Int,
  top: Int,
  max_conditions: Int,
  direction: Direction,
  band_count: BandCount = 8,
  // The limits on the rate, in percent.
  lowest: Int = 0,
  highest: Int = 100,
}

pub fn limits_of(query: Query) -> RateLimits {
  RateLimits(F64(query.lowest) / 100.0, F64(query.highest) / 100.0)
}

// Small groups often have a rate that's exactly one of these.
pub fn with_random_limits(query: Query, edit rng: random.Rng) -> Query {
  percents = [0, 10, 20, 25, 30, 40, 50, 60, 70, 75, 80, 90, 100]
  (a, b) = (percents[rng.below(percents.size)], percents[rng.below(percents.size)])
  (lowest, highest) = [(a, 100), (0, b), (min(a, b), max(a, b))][rng.below(3)]
  Query { ..query, lowest, highest }
}

pub fn study_of(cases: [Case], band_count: BandCount) -> Study<Case> {
  var study = Study.new(cases, case => case.is_hit)
  study.add_number("x", case => case.x.map(x => x.number()), cuts: :bands(band_count))
  study.add_category("kind", case => case.kind)
  study.add_flag("a", case => case.a)
  study.add_flag("b", case => case.b)
  study.add_flag("c", case => case.c)
  study
}

pub fn model_conditions(cases: [Case], band_count: Int) -> List<Condition> {
  cuts = model_cuts(cases.filter_map(case => case.x), band_count)
  of_x = cuts.map(cut => Test.at_least(cut)) + cuts.map(cut => Test.below(cut))
  kinds = Set.of(cases.filter_map(case => case.kind)).keys().sorted()
  of_flag: List<Test> = [:flag_is(true), :flag_is(false)]
  offered("x", of_x, cases.any(case => case.x is none))
    + offered("kind", kinds.map(kind => Test.equals(kind)), cases.any(case => case.kind is none))
    + offered("a", of_flag, cases.any(case => case.a is none))
    + offered("b", of_flag, false)
    + offered("c", of_flag, false)
}

fn offered(feature: Str, tests: [Test], has_missing: Bool) -> List<Condition> {
  var conditions = tests.map(test => Condition { feature, test })
  if has_missing { conditions.push(Condition { feature, test: :is_missing }) }
  conditions
}

fn meets(case: Case, condition: Condition) -> Bool {
  match (condition.feature[..], condition.test) {
    ("x", :at_least(cut)) => case.x is some(x) and x.number() >= cut
    ("x", :below(cut)) => case.x is some(x) and x.number() < cut
    ("x", :is_missing) => case.x is none
    ("kind", :equals(name)) => case.kind == name
    ("kind", :is_missing) => case.kind is none
    ("a", :flag_is(wanted)) => case.a == wanted
    ("a", :is_missing) => case.a is none
    ("b", :flag_is(wanted)) => case.b == wanted
    ("c", :flag_is(wanted)) => case.c == wanted
    else => panic("{condition} shouldn't be offered")
  }
}

pub fn fitting(cases: [Case], description: [Condition]) -> List<Size> {
  List
    .filled_by(cases.size, at => Size(at))
    .filter(at => description.all(condition => meets(cases[at], condition)))
}

pub fn hits_in(cases: [Case], group: [Size]) -> Int { group.count(at => cases[at].is_hit) }

// This is size * (hits / size - all hits / all cases), times the number of cases.
fn scaled_excess(cases: [Case], group: [Size]) -> Int {
  hits_in(cases, group) * cases.size - group.size * cases.count(case => case.is_hit)
}

// Lists the choices of up to `most` items, with each in the items' own order.
fn choices(items: [Int], most: Int) -> List<List<Int>> {
  var all: List<List<Int>> = [[]]
  for item in items {
    all.append(all.filter(choice => choice.size < most).map(choice => choice + [item]))
  }

  all
}

pub fn model_groups(cases: [Case], conditions: [Condition], query: Query) -> List<Group> {
  var scores = Map<List<Int>, Int>(), sizes = Map<List<Int>, Int>()
  for choice in choices(List.filled_by(conditions.size, at => at), query.max_conditions) {
    group = fitting(cases, choice.map(at => conditions[at]))
    if group.size < query.min_size { continue }
    sizes[choice] = group.size
    excess = scaled_excess(cases, group)
    scores[choice] = match query.direction {
      :higher => excess
      :lower => -excess
      :either => excess.abs()
    }
  }

  var listed = scores.keys().filter(choice => {
    not choice.is_empty()
      and choices(choice, choice.size - 1).all(shorter => scores[shorter] < scores[choice])
  })

  listed.retain(choice => {
    group = fitting(cases, choice.map(at => conditions[at]))
    query.lowest * group.size <= 100 * hits_in(cases, group) <= query.highest * group.size
  })

  listed.sort()
  listed.sort_by(choice => (-scores[choice], choice.size, sizes[choice]))
  best = listed.first_items(query.top).map(choice => choice.map(at => conditions[at]))
  best.map(description => {
    group = fitting(cases, description)
    Group {
      conditions: description,
      size: group.size,
      hits: hits_in(cases, group),
      excess: F64(scaled_excess(cases, group)) / F64(cases.size),
      shared: best.map(other => fitting(cases, description + other).size),
    }
  })
}

fn search(cases: [Case], query: Query) -> Report {
  study_of(cases, query.band_count)
    .search(query.min_size, query.top, query.max_conditions, query.direction, limits_of(query))
}

fn expect_model_agrees(cases: [Case], query: Query) -> Report {
  report = search(cases, query)
  expect report.size == cases.size and report.hits == cases.count(case => case.is_hit)

  conditions = model_conditions(cases, query.band_count)
  expect report.groups == model_groups(cases, conditions, query)

  study = study_of(cases, query.band_count)
  expect study.conditions() == conditions
  for group in report.groups {
    expect study.matching(group.conditions) == fitting(cases, group.conditions)
  }

  report
}

// No two of these are the same name, however alike they look.
const similar_names: List<Text> = ["a", " a", "A", ""]

// The outcome depends on up to four features together, so that long descriptions get listed.
pub fn random_cases(edit rng: random.Rng, count: Int) -> List<Case> {
  depth = rng.between(0, 4)
  inside = rng.float()
  outside = if rng.chance(0.5) { 1.0 - inside } else { inside * inside * inside }
  is_copy = rng.chance(0.3)
  List.filled_by(count, _ => {
    x = rng.below(4)
    (a, b) = (rng.chance(0.7), rng.chance(0.7))
    c = if is_copy { b } else { rng.chance(0.6) }
    is_inside = [b, x >= 1, a, c].first_items(depth).all(holds => holds)
    Case {
      x: if rng.chance(0.05) { none } else { Amount.thousandths(i16(1000 * (x - 2))) },
      kind: if rng.chance(0.01) { none } else { similar_names[min(rng.below(4), rng.below(4))] },
      a: if rng.chance(0.01) { none } else { a },
      b,
      c,
      is_hit: rng.chance(if is_inside { inside } else { outside }),
    }
  })
}

test "a search agrees with the model on any few cases" (
  cases: List<Case>,
  min_size: Few,
  top: Few,
  max_conditions: Few,
  direction: Direction,
) {
  _ = expect_model_agrees(cases.first_items(24), Query {
    min_size,
    top: top * top,
    max_conditions,
    direction,
  })
}

test "a search agrees with the model where features act together" {
  set_time_limit(120s)
  var lengths = Set<Int>()
  for seed in 0..240 {
    var rng = random.new(seed)
    cases = random_cases(edit rng, [12, 40, 130, 400][seed % 4])
    query = Query {
      min_size: rng.below(1 + cases.size / rng.between(3, 20)),
      top: [1, 2, 5, 20, 60][seed % 5],
      max_conditions: rng.between(2, 4),
      direction: Direction.all[seed % 3],
    }

    for group in expect_model_agrees(cases, query).groups { lengths.add(group.conditions.size) }
  }

  expect lengths == Set.of([1, 2, 3, 4])
}

pub type Quarters = Int where 0 <= it <= 4

test "a search with limits agrees with the model on any few cases" (
  cases: List<Case>,
  min_size: Few,
  top: Few,
  direction: Direction,
  lowest: Quarters,
  highest: Quarters,
) {
  _ = expect_model_agrees(cases.first_items(24), Query {
    min_size,
    top,
    max_conditions: 2,
    direction,
    lowest: 25 * lowest,
    highest: 25 * highest,
  })
}

test "a search with limits agrees with the model where features act together" {
  set_time_limit(120s)
  var moved_up = Set<Int>(), at_a_limit = 0
  for seed in 0..180 {
    var rng = random.new(seed)
    cases = random_cases(edit rng, [12, 40, 130, 300][seed % 4])
    unlimited = Query {
      min_size: rng.below(1 + cases.size / 10),
      top: [1, 2, 3, 5, 20][seed % 5],
      max_conditions: rng.between(2, 4),
      direction: Direction.all[seed % 3],
    }

    query = with_random_limits(unlimited, edit rng)
    before = search(cases, unlimited).groups.map(group => group.conditions)
    for group in expect_model_agrees(cases, query).groups {
      if not before.has(group.conditions) { moved_up.add(group.conditions.size) }
      if 0 < group.hits < group.size and 100 * group.hits == query.lowest * group.size {
        at_a_limit += 1
      }
    }
  }

  expect moved_up == Set.of([1, 2, 3, 4]) and at_a_limit > 0
}

test "a search agrees with the model where some categories are rare" {
  set_time_limit(120s)
  query = Query { min_size: 2, top: 30, max_conditions: 3, direction: each(Direction.all) }
  var listed = List<Group>()
  for seed in 0..4 {
    var rng = random.new(seed)
    var cases = List.filled_by(1200, at => {
      Case {
        x: :minus_zero,
        kind: "0",
        a: true,
        b: rng.chance(0.5),
        c: rng.chance(0.5),
        is_hit: at % 2 == 0,
      }
    })

    for at in 0..60 { cases[at].kind = "{1 + rng.below(15)}" }
    listed.append(expect_model_agrees(cases, query).groups)
  }

  expect listed.any(group => group.size == 2 and group.conditions.size > 1)
}

// Gives x many values, with ties and infinities, and makes one range of them mostly hits.
pub fn spread_out(edit cases: List<Case>, edit rng: random.Rng) {
  (step, from) = ([7, 250, 1000][rng.below(3)], rng.between(-20, 16))
  odd_ones: List<Amount> = [:minus_infinity, :minus_zero, :thousandths(0)]
  for edit case in cases {
    if case.x is none { continue }
    x = rng.between(-20, 20)
    case.x = :thousandths(i16(x * step))
    if x > 12 { case.x = :infinity } else if rng.chance(0.2) { case.x = odd_ones[rng.below(3)] }
    if from <= x < from + 12 and rng.chance(0.7) { case.is_hit = true }
  }
}

test "a search agrees with the model where bands have to be chosen" {
  set_time_limit(120s)
  var listed = List<Group>()
  for seed in 0..36 {
    var rng = random.new(seed)
    var cases = random_cases(edit rng, [30, 150][seed % 2])
    spread_out(edit cases, edit rng)
    query = Query {
      min_size: rng.below(10),
      top: 12,
      max_conditions: 3,
      direction: Direction.all[seed % 3],
      band_count: rng.between(2, 10),
    }

    listed.append(expect_model_agrees(cases, query).groups)
  }

  expect listed.any(group => group.conditions.count(condition => condition.feature == "x") == 2)
  expect listed.any(group => group.description().contains("x >= {F64.infinity()}"))
}

test "the order of the cases doesn't matter" (seed: u32, direction: Direction, is_spread: Bool) {
  var rng = random.new(seed)
  var cases = random_cases(edit rng, 30)
  if is_spread { spread_out(edit cases, edit rng) }
  query = Query { min_size: 2, top: 8, max_conditions: 3, direction }
  before = search(cases, query)
  rng.shuffle(edit cases)
  expect search(cases, query) == before

  // The text tells -0 from 0, which == doesn't.
  expect search(cases, query).text() == before.text()
}

fn standings(report: Report) -> List<(F64, Int, Size)> {
  report.groups.map(group => (group.excess.abs(), group.conditions.size, group.size))
}

test "which way round a flag is written doesn't decide how large a listed group is" (
  seed: u32,
  top: Few,
  direction: Direction,
) {
  var rng = random.new(seed)
  cases = random_cases(edit rng, 30)
  opposites = cases.map(case => Case { ..case, a: case.a.map(a => not a), b: not case.b })
  query = Query { min_size: 2, top, max_conditions: 3, direction }
  expect standings(search(opposites, query)) == standings(search(cases, query))
}
