import random

test "a grid gives each set as it is among some records" {
  (set_count, total) = (each(0, 1, 63, 64, 65, 130), each(1, 64, 200))
  var rng = random.new(set_count + total)
  sets = List.filled_by(set_count, _ => Selection.of(total, _ => rng.chance(0.5)))
  records = List.filled_by(each(0, 1, 64, 65, 150), _ => Size(rng.below(total)))
  expect Grid.of(sets, total).among(records)
    == sets.map(set => Selection.of(records.size, at => set.has(records[at])))
}
