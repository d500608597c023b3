// Checks that a study filters by the caller's own values, whatever they are.
import subgroups { Condition, Study, Test }

fn passing<Record>(study: Study<Record>, take test: Test) -> List<Size> {
  study.matching([Condition { feature: "x", test }])
}

fn positions<Record>(records: [Record], is_wanted: fn(Record) -> Bool) -> List<Size> {
  List.filled_by(records.size, at => Size(at)).filter(at => is_wanted(records[at]))
}

const odd_numbers: List<F64?> = [
  -F64.infinity(),
  -F64.max_value(),
  -1.5,
  -0.0,
  5e-324,
  0.1 + 0.2,
  0.3,
  F64.max_value(),
  F64.infinity(),
  none,
]

test "any number but NaN is kept as it is" (given: List<F64?>) {
  numbers = given + odd_numbers
  var study = Study.new(numbers, _ => true)
  if numbers.find_where(value => value is some(x) and x.is_nan()) is some(record) {
    expect study.add_number("x", value => value) fails :not_a_number("x", record)
    return
  }

  study.add_number("x", value => value)
  expect passing(study, :is_missing) == positions(numbers, value => value is none)
  for cut in numbers.filter_map(value => value) {
    expect passing(study, :at_least(cut))
      == positions(numbers, value => value is some(x) and x >= cut)
    expect passing(study, :below(cut)) == positions(numbers, value => value is some(x) and x < cut)
  }
}

const odd_names: List<Text?> = ["", " ", "a", "a ", " a", "a\n", "A", "\u{e9}", "e\u{301}", none]

test "any name is kept as it is" (given: List<Text?>) {
  names = given + odd_names + given
  var study = Study.new(names, _ => true)
  study.add_category("x", name => name)
  expect passing(study, :is_missing) == positions(names, name => name is none)
  for wanted in names.filter_map(name => name) {
    expect passing(study, :equals(wanted)) == positions(names, name => name == wanted)
  }
}

test "features whose names look alike are kept apart" {
  names = odd_names.filter_map(name => name)
  var study = Study.new(names, _ => true)
  for feature in names { study.add_flag(feature, name => name == feature) }
  for at, feature in names {
    expect study.matching([Condition { feature, test: :flag_is(true) }]) == [at]
  }
}

test "matching reaches the last record" {
  records = List.filled_by(each(63, 64, 65, 128, 70_000), at => at)
  var study = Study.new(records, _ => true)
  study.add_flag("x", record => record % 3 != 1)
  expect passing(study, :flag_is(true)) == positions(records, record => record % 3 != 1)
  expect study.matching([]).size == records.size
}

test "a caller's cuts are offered once each, in ascending order" {
  var study = Study.new(odd_numbers, _ => true)
  study.add_number("x", value => value, cuts: :at([F64.infinity(), -0.0, -2.5, 0.0, -2.5]))
  offered = study.conditions().first_items(4).map(condition => condition.text())
  expect offered == ["x >= -2.5", "x >= 0", "x >= {F64.infinity()}", "x < -2.5"]
}
