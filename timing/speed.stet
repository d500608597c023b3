// Draws studies with further categories, and limits on the rate, and times their searches. Neither
// should make a search much slower, however many values the categories have. test/speed.sh builds
// and runs it. To try more draws than that does, pass it their number.
import random
import subgroups { Direction, RateLimits }
import ./draw { timed }

// The machine may be busy with other scripts.
const slack = 2s

// They're of each kind that leaves a search few leaders, or none.
fn limits_for(percent: Int, edit rng: random.Rng) -> RateLimits {
  (rate, any_rate) = (F64(percent) / 100.0, rng.float())
  (lowest, highest) = [
    (rate + (1.0 - rate) * (0.5 + any_rate / 2.0), 1.0),
    (0.0, rate * any_rate / 4.0),
    (any_rate, any_rate),
    (any_rate, any_rate / 2.0),
  ][rng.below(4)]
  RateLimits(lowest, highest)
}

fn try_draw(seed: Int) {
  var rng = random.new(seed)
  (further, values, is_even) = (rng.between(2, 4), rng.between(70, 400), rng.chance(0.7))
  (percent, direction) = (rng.between(2, 60), Direction.all[seed % 3])
  limits = limits_for(percent, edit rng)
  Console.print("{further} categories of {values} values, {percent}% hits, looking for {direction}")
  all = draw.records(400_000, seed, (edit source) => {
    if is_even { source.below(values) } else { source.below(1 + source.below(values)) }
  })

  (plain, study) = (draw.study_of(all, 0, _ => percent), draw.study_of(all, further, _ => percent))
  (_, plain_time) = timed("  without them", () => plain.search(20, direction: direction))
  (_, time) = timed("  with them", () => study.search(20, direction: direction))
  (_, limited_time) = timed("  from {limits.lowest} to {limits.highest}", () => {
    study.search(20, direction: direction, limits: limits)
  })

  if time > plain_time * 2 + slack { panic("the categories take too long") }
  if limited_time > time * 3 + slack { panic("the limits take too long") }
}

fn main() {
  draws = Env.args().first()?.to_int() else 3
  for seed in 0..draws { try_draw(seed) }
}
