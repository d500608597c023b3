test "a score is the group's excess hits, times the number of records" {
  overall = Counts { hits: 10, misses: 90 }
  group = Counts { hits: 7, misses: 13 }  // The overall rate predicts 2 hits.
  expect Scoring { overall, direction: :higher }.score(group) == 500
  expect Scoring { overall, direction: :lower }.score(group) == -500
  expect Scoring { overall, direction: :either }.score(Counts { hits: 0, misses: 20 }) == 200
}

test "the largest counts don't overflow" {
  most = 1 << 56
  scoring = Scoring { overall: Counts { hits: most, misses: most }, direction: :either }
  expect scoring.score(Counts { hits: 0, misses: most }) == i128(most) * most
}

// A looser bound would still be safe, but would prune less.
test "some part of the group reaches the bound" {
  scoring = Scoring { overall: Counts { hits: 4, misses: 7 }, direction: each(Direction.all) }
  for min_size in 0..8 {
    for group in parts_of(scoring.overall) {
      scores =
        parts_of(group).filter(part => part.size() >= min_size).map(part => scoring.score(part))
      expect scoring.best_within(group, min_size) == scores.max()
    }
  }
}

fn parts_of(group: Counts) -> List<Counts> {
  var parts = List<Counts>()
  for hits in 0..=group.hits {
    for misses in 0..=group.misses { parts.push(Counts { hits, misses }) }
  }

  parts
}
