// Random records for the programs in test/, timing/ and slow/. They have 20 plain features: the
// numbers n0 to n9, and the categories k0 to k9, of 5 values each. A study may also have further
// categories, which have nothing to do with the outcome.
import random
import subgroups { Cuts, Study }

// `luck` is a percentage, drawn evenly.
pub data Record { id: Int, numbers: [F64; 10], kinds: [u8; 10], luck: Int, further: [u16; 6] }

pub fn Record.is_hit(self, percent: Int) -> Bool { @luck < percent }

pub fn plain_records(count: Size) -> List<Record> { records(count, 1, (edit _rng) => 0) }

pub fn records(count: Size, seed: Int, further_value: fn(edit random.Rng) -> Int) -> List<Record> {
  var rng = random.new(seed), further_rng = random.new(seed + 1)
  List.filled_by(count, id => {
    var numbers = [0.0; 10], kinds = [u8(0); 10], further = [u16(0); 6]
    for at in 0..10 {
      numbers[at] = rng.float()
      kinds[at] = u8(rng.below(5))
    }

    for at in 0..6 { further[at] = u16(further_value(edit further_rng)) }
    Record { id, numbers, kinds, luck: rng.below(100), further }
  })
}

// `percent_of` gives a record's chance of being a hit.
pub fn study_of(
  all: [Record],
  further: Size,
  percent_of: fn(Record) -> Int,
  cuts: Cuts = :bands(8),
) -> Study<Record> {
  var study = Study.new(all, record => record.is_hit(percent_of(record)))
  for at in 0..10 {
    study.add_number("n{at}", record => record.numbers[at], cuts: cuts)
    study.add_category("k{at}", record => "{record.kinds[at]}")
  }

  for at in 0..further {
    study.add_category("c{at}", record => "{record.further[at]}")
  }

  study
}

// Adds an id, with 40 records for each of its values.
pub fn add_customers(edit study: Study<Record>) {
  study.add_category("customer", record => "{record.id / 40}")
}

// Returns a call's answer and its time, which it also prints.
pub fn timed<Answer, E>(title: Str, call: fn() -> Answer fails E) -> (Answer, Duration) {
  start = Clock.monotonic()
  answer = call()
  time = Clock.monotonic() - start
  Console.print("{title}: {time}")
  (answer, time)
}
