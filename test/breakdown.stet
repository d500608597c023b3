// Breaks down 250,000 records that fail for three unrelated reasons, and then pure noise. It
// checks each row against the records, and compares the time with that of a search.
import random
import subgroups { Breakdown, RateLimits, Study }

const record_count = 250_000

data Record { id: Int, numbers: [F64; 10], kinds: [u8; 10], is_faulty: Bool, is_unlucky: Bool }

const reasons: List<Text> = [
  `n2 >= 0.5 and k7 = "3"`,
  `k1 = "0" and k4 = "2"`,
  `n5 < 0.125 and k9 = "4"`,
]

// Returns the position of the first reason that applies, or the one after the last.
fn reason_for(numbers: [F64], kinds: [u8]) -> Int {
  if numbers[2] >= 0.5 and kinds[7] == 3 { return 0 }
  if kinds[1] == 0 and kinds[4] == 2 { return 1 }
  if numbers[5] < 0.125 and kinds[9] == 4 { 2 } else { 3 }
}

fn records() -> List<Record> {
  var rng = random.new(1)
  List.filled_by(record_count, id => {
    var numbers = [0.0; 10], kinds = [u8(0); 10]
    for at in 0..10 {
      numbers[at] = rng.float()
      kinds[at] = u8(rng.below(5))
    }

    is_faulty = rng.chance(if reason_for(numbers, kinds) < 3 { 0.4 } else { 0.03 })
    Record { id, numbers, kinds, is_faulty, is_unlucky: rng.chance(0.05) }
  })
}

fn break_down(all: [Record], is_hit: fn(Record) -> Bool, lowest: F64 = 0.0) -> Breakdown {
  var study = Study.new(all, is_hit)
  eighths = List.filled_by(7, at => F64(at + 1) / 8.0)
  for at in 0..10 {
    study.add_number("n{at}", record => record.numbers[at], cuts: :at(copy eighths))
    study.add_category("k{at}", record => "{record.kinds[at]}")
  }

  study.add_category("customer", record => "{record.id / 40}")
  limits = RateLimits(lowest)
  start = Clock.monotonic()
  _ = study.search(min_size: 30, limits: limits)
  searched = Clock.monotonic()
  breakdown = study.breakdown(min_size: 30, limits: limits)
  (search_time, time) = (searched - start, Clock.monotonic() - searched)
  Console.print("{breakdown}\nThat took {time}, and a search took {search_time}.")

  // The last row takes a search too, to tell that nothing else stands out.
  if time > search_time * 5 * breakdown.rows.size + 1s { panic("the breakdown takes too long") }
  if breakdown.has_more { panic("no causes should be left") }
  breakdown
}

fn main() {
  all = records()
  rows = break_down(all, record => record.is_faulty).rows
  if rows.map(row => row.description()) != reasons + ["everything else"] {
    panic("the causes should be the three reasons")
  }

  for at, row in rows {
    own = all.filter(record => reason_for(record.numbers, record.kinds) == at)
    if row.positions.map(position => Int(position)) != own.map(record => record.id)
        or row.size != own.size
        or row.hits != own.count(record => record.is_faulty) {
      panic("{row.description()} is miscounted")
    }
  }

  if break_down(all, record => record.is_unlucky).rows.size != 1 { panic("noise has no causes") }

  // A limit that nothing reaches is the slowest, since there are no leaders to prune by.
  if break_down(all, record => record.is_faulty, lowest: 0.9).rows.size != 1 {
    panic("no group should reach the limit")
  }
}
