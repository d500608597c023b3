// Breaks down 250,000 records that fail for three unrelated reasons, and then pure noise. It
// checks each row against the records, and compares the time with that of a search.
import subgroups { Breakdown, RateLimits }
import /timing/draw { Record, timed }

const reasons: List<Text> = [
  `n2 >= 0.5 and k7 = "3"`,
  `k1 = "0" and k4 = "2"`,
  `n5 < 0.125 and k9 = "4"`,
]

// Returns the position of the first reason that applies, or the one after the last.
fn reason_for(record: Record) -> Int {
  (numbers, kinds) = (record.numbers, record.kinds)
  if numbers[2] >= 0.5 and kinds[7] == 3 { return 0 }
  if kinds[1] == 0 and kinds[4] == 2 { return 1 }
  if numbers[5] < 0.125 and kinds[9] == 4 { 2 } else { 3 }
}

fn percent_with_reasons(record: Record) -> Int {
  if reason_for(record) < 3 { 40 } else { 3 }
}

fn break_down(all: [Record], percent_of: fn(Record) -> Int, lowest: F64 = 0.0) -> Breakdown {
  eighths = List.filled_by(7, at => F64(at + 1) / 8.0)
  var study = draw.study_of(all, 0, percent_of, cuts: :at(eighths))
  draw.add_customers(edit study)
  limits = RateLimits(lowest)
  (_, search_time) = timed("a search", () => study.search(min_size: 30, limits: limits))
  (breakdown, time) = timed("a breakdown", () => study.breakdown(min_size: 30, limits: limits))
  Console.print("{breakdown}")

  // The last row takes a search too, to tell that nothing else stands out.
  if time > search_time * 5 * breakdown.rows.size + 1s { panic("the breakdown takes too long") }
  if breakdown.has_more { panic("no causes should be left") }
  breakdown
}

fn main() {
  all = draw.plain_records(250_000)
  rows = break_down(all, percent_with_reasons).rows
  if rows.map(row => row.description()) != reasons + ["everything else"] {
    panic("the causes should be the three reasons")
  }

  for at, row in rows {
    own = all.filter(record => reason_for(record) == at)
    if row.positions.map(position => Int(position)) != own.map(record => record.id)
        or row.size != own.size
        or row.hits != own.count(record => record.is_hit(percent_with_reasons(record))) {
      panic("{row.description()} is miscounted")
    }
  }

  if break_down(all, _ => 5).rows.size != 1 { panic("noise has no causes") }

  // A limit that nothing reaches is the slowest, since there are no leaders to prune by.
  if break_down(all, percent_with_reasons, lowest: 0.9).rows.size != 1 {
    panic("no group should reach the limit")
  }
}
