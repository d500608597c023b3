// Times a search with and without unrelated categories of a few hundred values.
// It takes too long for the gate, so run it by hand:
// stet build slow/categories.stet && tmp/categories
import /timing/draw { Record, timed }

fn compare(all: [Record], further: Size, inside: Int, outside: Int) {
  [(plain, plain_time), (report, time)] = [0, further].map(count => {
    study = draw.study_of(all, count, record => if record.kinds[0] == 3 { inside } else { outside })
    timed("{all.size} records and {count} further categories", () => study.search(20))
  }) else panic("there are two searches")

  if report.groups[0].description() != `k0 = "3"` { panic("the cause should come first") }
  if report.text() != plain.text() { panic("the categories should change nothing") }
  if time > plain_time * 2 { panic("the categories take too long") }
}

fn main() {
  compare(draw.records(4_000_000, 1, (edit rng) => rng.below(300)), 3, 25, 3)
  compare(draw.records(2_000_000, 1, (edit rng) => rng.below(270)), 6, 60, 30)
}
