// Random records for timings. They have 20 plain features, and may have further categories that
// have nothing to do with the outcome.
import random
import subgroups { Study }

// `luck` is a percentage. A record is a hit if that's under the rate for its kind.
pub data Record { numbers: [F64; 10], kinds: [u8; 10], luck: Int, further: [u16; 6] }

pub fn records(count: Size, seed: Int, further_value: fn(edit random.Rng) -> Int) -> List<Record> {
  var rng = random.new(seed), further_rng = random.new(seed + 1)
  List.filled_by(count, _ => {
    var numbers = [0.0; 10], kinds = [u8(0); 10], further = [u16(0); 6]
    for at in 0..10 {
      numbers[at] = rng.float()
      kinds[at] = u8(rng.below(5))
    }

    for at in 0..6 { further[at] = u16(further_value(edit further_rng)) }
    Record { numbers, kinds, luck: rng.below(100), further }
  })
}

pub fn study_of(all: [Record], further: Size, percent_of: fn(Record) -> Int) -> Study<Record> {
  var study = Study.new(all, record => record.luck < percent_of(record))
  for at in 0..10 {
    study.add_number("n{at}", record => record.numbers[at])
    study.add_category("k{at}", record => "{record.kinds[at]}")
  }

  for at in 0..further {
    study.add_category("c{at}", record => "{record.further[at]}")
  }

  study
}

// Returns a call's answer and its time, which it also prints.
pub fn timed<Answer, E>(title: Str, call: fn() -> Answer fails E) -> (Answer, Duration) {
  start = Clock.monotonic()
  answer = call()
  time = Clock.monotonic() - start
  Console.print("{title}: {time}")
  (answer, time)
}
