// Searches a million records, checks each count against the records, and prints the times.
// test/large.sh builds and runs it.
import subgroups { Condition, Report }
import ./draw { Record, timed }

fn percent_with_cause(record: Record) -> Int {
  if record.numbers[2] >= 0.5 and record.kinds[7] == 3 { 25 } else { 3 }
}

// A feature's name is a letter and its position, as in n2 or k7.
fn feature_position(condition: Condition) -> Int {
  condition.feature[1..].to_int() else panic("no group should be described by {condition}")
}

fn meets(record: Record, condition: Condition) -> Bool {
  at = feature_position(condition)
  match condition.test {
    :at_least(cut) => record.numbers[at] >= cut
    :below(cut) => record.numbers[at] < cut
    :equals(name) => name.to_int() == Int(record.kinds[at])
    :flag_is(_) | :is_missing => panic("no group should be described by {condition}")
  }
}

fn search(title: Str, all: [Record], percent_of: fn(Record) -> Int) -> Report {
  (report, _) = timed(title, () => {
    var study = draw.study_of(all, 0, percent_of)
    draw.add_customers(edit study)
    study.search(min_size: 30)
  })

  Console.print("  scored {report.scored}")
  if report.groups.size != 10 { panic("there should be ten groups") }
  for group in report.groups {
    members = all.filter(record => group.conditions.all(condition => meets(record, condition)))
    hits = members.count(record => record.is_hit(percent_of(record)))
    if group.size != members.size or group.hits != hits {
      panic("{group.description()} is miscounted")
    }
  }

  report
}

fn main() {
  all = draw.plain_records(1_000_000)
  best = search("a clear cause", all, percent_with_cause).groups[0]
  if best.conditions.map(condition => condition.feature).join(" ") != "n2 k7" {
    panic("the best group is {best.description()}")
  }

  // With no cause to find, the leaders score little, so little can be pruned.
  _ = search("pure noise", all, _ => 5)
}
