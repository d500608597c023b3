import random
import subgroups { Direction, Report, Study }

// A record is a number, and each of its low bits is a flag.
fn study_of_bits(records: [Int], flag_count: Int, is_hit: fn(Int) -> Bool) -> Study<Int> {
  var study = Study.new(records, is_hit)
  for bit in 0..flag_count {
    study.add_flag("b{bit}", record => ((record >> bit) & 1) == 1)
  }

  study
}

fn descriptions(report: Report) -> List<Text> { report.groups.map(group => group.description()) }

const every_byte: List<Int> = List.filled_by(256, record => record)

test "it finds conditions that only matter together" {
  study = study_of_bits(
    every_byte,
    8,
    record => (record & 7).count_ones() == 3 or (record & 7).count_ones() == 1,
  )
  expect study.search(1, max_conditions: 2).groups.is_empty()
  expect descriptions(study.search(1)) == [
    "b0 and b1 and b2",
    "b0 and not b1 and not b2",
    "not b0 and b1 and not b2",
    "not b0 and not b1 and b2",
  ]
}

test "a group of exactly the minimum size is listed" {
  study = study_of_bits(every_byte, 8, record => (record & 3) == 3)
  expect descriptions(study.search(64)) == ["b0 and b1", "b0", "b1"]
  expect descriptions(study.search(65)) == ["b0", "b1"]
  expect study.search(257).groups.is_empty()
}

test "the direction chooses which groups are listed" {
  study = study_of_bits(every_byte, 8, record => (record & 1) == 1)
  expect descriptions(study.search(1)) == ["b0"]
  expect descriptions(study.search(1, direction: :lower)) == ["not b0"]
  expect study.search(1, direction: :either).groups.map(group => group.excess) == [64.0, -64.0]
}

test "nothing is listed where nothing differs" {
  direction = each(Direction.all)
  is_hit = each(false, true)
  expect study_of_bits(every_byte, 8, _ => is_hit).search(0, direction: direction).groups.is_empty()
  expect study_of_bits([], 8, _ => is_hit).search(0, direction: direction).groups.is_empty()
  expect study_of_bits(every_byte, 0, record => record < 9)
    .search(0, direction: direction).groups
    .is_empty()
}

test "by default it lists ten groups of up to three conditions" {
  study = study_of_bits(every_byte, 8, record => record == 255)
  expect study.search(1).groups.map(group => group.conditions.size) == List.filled(10, 3)
}

test "the largest limits mean no limit" {
  study = study_of_bits(every_byte, 8, record => record == 255)
  report = study.search(0, top: 1 << 56, max_conditions: 1 << 56)
  expect report.groups.size == 255 and report.groups[0].conditions.size == 8
}

test "branches that can't reach the leaders are skipped" {
  var rng = random.new(1)
  records = List.filled_by(4000, _ => rng.below(1 << 40))
  report = study_of_bits(records, 30, record => (record & 7) == 7 or record >> 34 == 0)
    .search(10, top: 5, max_conditions: 6)
  expect descriptions(report)[0] == "b0 and b1 and b2"
  expect report.scored < 5000  // There are over 40 million descriptions.
}

test "copies of a feature aren't combined with each other" {
  var study = Study.new(every_byte, record => (record & 3) == 3)
  for copy_number in 0..40 {
    study.add_flag("odd{copy_number}", record => record % 2 == 1)
  }

  report = study.search(1, top: 50, max_conditions: 40)
  expect report.groups.size == 40 and report.scored <= 80 * 80
}
