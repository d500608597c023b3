// Searches a million records, checks each count against the records, and prints the times.
import random
import subgroups { Condition, Report, Study }

const record_count = 1_000_000

data Record { id: Int, numbers: [F64; 10], kinds: [u8; 10], is_faulty: Bool, is_unlucky: Bool }

fn has_fault(numbers: [F64], kinds: [u8]) -> Bool { numbers[2] >= 0.5 and kinds[7] == 3 }

fn records() -> List<Record> {
  var rng = random.new(1)
  List.filled_by(record_count, id => {
    var numbers = [0.0; 10], kinds = [u8(0); 10]
    for at in 0..10 {
      numbers[at] = rng.float()
      kinds[at] = u8(rng.below(5))
    }

    is_faulty = rng.chance(if has_fault(numbers, kinds) { 0.25 } else { 0.03 })
    Record { id, numbers, kinds, is_faulty, is_unlucky: rng.chance(0.05) }
  })
}

// A feature's name is a letter and its position, as in n2 or k7.
fn feature_position(condition: Condition) -> Int {
  condition.feature[1..].to_int() else panic("no group should be described by {condition}")
}

fn meets(record: Record, condition: Condition) -> Bool {
  at = feature_position(condition)
  match condition.test {
    :at_least(cut) => record.numbers[at] >= cut
    :below(cut) => record.numbers[at] < cut
    :equals(name) => name.to_int() == Int(record.kinds[at])
    :flag_is(_) | :is_missing => panic("no group should be described by {condition}")
  }
}

fn search(title: Str, all: [Record], is_hit: fn(Record) -> Bool) -> Report {
  start = Clock.monotonic()
  var study = Study.new(all, is_hit)
  for at in 0..10 {
    study.add_number("n{at}", record => record.numbers[at])
    study.add_category("k{at}", record => "{record.kinds[at]}")
  }

  study.add_category("customer", record => "{record.id / 40}")
  report = study.search(min_size: 30)
  Console.print("{title}: scored {report.scored} in {Clock.monotonic() - start}")

  if report.groups.size != 10 { panic("there should be ten groups") }
  for group in report.groups {
    members = all.filter(record => group.conditions.all(condition => meets(record, condition)))
    if group.size != members.size or group.hits != members.count(record => is_hit(record)) {
      panic("{group.description()} is miscounted")
    }
  }

  report
}

fn main() {
  all = records()
  best = search("a clear cause", all, record => record.is_faulty).groups[0]
  if best.conditions.map(condition => condition.feature).join(" ") != "n2 k7" {
    panic("the best group is {best.description()}")
  }

  // With no cause to find, the leaders score little, so little can be pruned.
  _ = search("pure noise", all, record => record.is_unlucky)
}
