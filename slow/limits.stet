// Times limits that few groups reach, on a million records with three categories of 200 values.
// It takes too long for the gate, so run it by hand:
// stet build slow/limits.stet && tmp/limits
import subgroups { Direction, RateLimits }
import /timing/draw { timed }

fn main() {
  all = draw.records(1_000_000, 1, (edit rng) => rng.below(200))
  noise = draw.study_of(all, 3, _ => 5)
  (_, noise_time) = timed("pure noise", () => noise.search(20, direction: :either))
  study = draw.study_of(all, 3, record => {
    if record.numbers[0] >= 0.5 and record.kinds[0] == 3 { 25 } else { 3 }
  })

  (breakdown, breakdown_time) = timed("a breakdown from 20%", () => {
    study.breakdown(20, direction: :either, limits: RateLimits(lowest: 0.2))
  })

  if breakdown.text() != study.breakdown(20, direction: :either).text()
      or breakdown.rows.size != 2 {
    panic("the limit should leave the one cause alone")
  }

  var times: List<Duration> = [breakdown_time]
  searches: List<(Direction, F64, F64, Int)> = [
    (:either, 0.2, 1.0, 10),
    (:either, 0.5, 0.3, 0),
    (:lower, 0.0, 0.0, 10),
  ]
  for (direction, lowest, highest, group_count) in searches {
    (report, time) = timed("{direction}, from {lowest} to {highest}", () => {
      study.search(20, direction: direction, limits: RateLimits(lowest, highest))
    })

    if report.groups.size != group_count { panic("there should be {group_count} groups") }
    times.push(time)
  }

  if times.any(time => time > noise_time * 3) { panic("a limit takes too long") }
}
