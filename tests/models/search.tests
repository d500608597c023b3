// Tries every description on the raw records. It shares nothing with the package, not even the list
// of conditions to combine.
import subgroups { Condition, Group, Test }
import ../helpers/cases { Case }
import ../helpers/queries { Query }
import ./cuts { model_cuts }

pub fn model_conditions(cases: [Case], band_count: Int) -> List<Condition> {
  cuts = model_cuts(cases.filter_map(case => case.x), band_count)
  of_x = cuts.map(cut => Test.at_least(cut)) + cuts.map(cut => Test.below(cut))
  kinds = Set.of(cases.filter_map(case => case.kind)).keys().sorted()
  of_flag: List<Test> = [:flag_is(true), :flag_is(false)]
  offered("x", of_x, cases.any(case => case.x is none))
    + offered("kind", kinds.map(kind => Test.equals(kind)), cases.any(case => case.kind is none))
    + offered("a", of_flag, cases.any(case => case.a is none))
    + offered("b", of_flag, false)
    + offered("c", of_flag, false)
}

fn offered(feature: Str, tests: [Test], has_missing: Bool) -> List<Condition> {
  var conditions = tests.map(test => Condition { feature, test })
  if has_missing { conditions.push(Condition { feature, test: :is_missing }) }
  conditions
}

fn meets(case: Case, condition: Condition) -> Bool {
  match (condition.feature[..], condition.test) {
    ("x", :at_least(cut)) => case.x is some(x) and x.number() >= cut
    ("x", :below(cut)) => case.x is some(x) and x.number() < cut
    ("x", :is_missing) => case.x is none
    ("kind", :equals(name)) => case.kind == name
    ("kind", :is_missing) => case.kind is none
    ("a", :flag_is(wanted)) => case.a == wanted
    ("a", :is_missing) => case.a is none
    ("b", :flag_is(wanted)) => case.b == wanted
    ("c", :flag_is(wanted)) => case.c == wanted
    else => panic("{condition} shouldn't be offered")
  }
}

pub fn fitting(cases: [Case], description: [Condition]) -> List<Size> {
  List
    .filled_by(cases.size, at => Size(at))
    .filter(at => description.all(condition => meets(cases[at], condition)))
}

pub fn hits_in(cases: [Case], group: [Size]) -> Int { group.count(at => cases[at].is_hit) }

// This is size * (hits / size - all hits / all cases), times the number of cases.
fn scaled_excess(cases: [Case], group: [Size]) -> Int {
  hits_in(cases, group) * cases.size - group.size * cases.count(case => case.is_hit)
}

// Lists the choices of up to `most` items, with each in the items' own order.
fn choices(items: [Int], most: Int) -> List<List<Int>> {
  var all: List<List<Int>> = [[]]
  for item in items {
    all.append(all.filter(choice => choice.size < most).map(choice => choice + [item]))
  }

  all
}

pub fn model_groups(cases: [Case], conditions: [Condition], query: Query, top: Int) -> List<Group> {
  var scores = Map<List<Int>, Int>(), sizes = Map<List<Int>, Int>()
  for choice in choices(List.filled_by(conditions.size, at => at), query.max_conditions) {
    group = fitting(cases, choice.map(at => conditions[at]))
    if group.size < query.min_size { continue }
    sizes[choice] = group.size
    excess = scaled_excess(cases, group)
    scores[choice] = match query.direction {
      :higher => excess
      :lower => -excess
      :either => excess.abs()
    }
  }

  var listed = scores.keys().filter(choice => {
    not choice.is_empty()
      and choices(choice, choice.size - 1).all(shorter => scores[shorter] < scores[choice])
  })

  listed.retain(choice => {
    group = fitting(cases, choice.map(at => conditions[at]))
    query.lowest * group.size <= 100 * hits_in(cases, group) <= query.highest * group.size
  })

  listed.sort()
  listed.sort_by(choice => (-scores[choice], choice.size, sizes[choice]))
  best = listed.first_items(top).map(choice => choice.map(at => conditions[at]))
  best.map(description => {
    group = fitting(cases, description)
    Group {
      conditions: description,
      size: group.size,
      hits: hits_in(cases, group),
      excess: F64(scaled_excess(cases, group)) / F64(cases.size),
      shared: best.map(other => fitting(cases, description + other).size),
    }
  })
}
