// How a group is scored, and the most that any part of it could score.

// Which groups to look for: those whose rate is above the rest's, below it, or either.
pub type Direction = higher | lower | either

// How many of a group's records have the outcome, and how many don't.
pub data Counts { hits: Size, misses: Size }

pub fn Counts.size(self) -> Int { @hits + @misses }

// What groups are measured against.
pub data Scoring { overall: Counts, direction: Direction }

// A group's size times its excess rate, multiplied by the number of records. That makes it a whole
// number, so rounding never decides which of two groups is better.
pub spec fn exact_score(
  size: Int,
  hits: Int,
  all_size: Int,
  all_hits: Int,
  direction: Direction,
) -> Int {
  excess = hits * all_size - size * all_hits
  match direction {
    :higher => excess
    :lower => -excess
    :either => max(excess, -excess)
  }
}

pub fn Scoring.score(self, group: Counts) -> i128 {
  claim result == exact_score(
    group.hits + group.misses,
    group.hits,
    @overall.hits + @overall.misses,
    @overall.hits,
    @direction,
  )

  // A group scores only if its rate differs from that of the records outside it.
  spec rest_hits = @overall.hits - group.hits
  spec rest_size = rest_hits + @overall.misses - group.misses
  spec lead = group.hits * rest_size - rest_hits * (group.hits + group.misses)
  claim (result > 0) == match @direction {
    :higher => lead > 0
    :lower => lead < 0
    :either => lead != 0
  }

  excess = i128(group.hits) * @overall.misses - i128(group.misses) * @overall.hits
  match @direction {
    :higher => excess
    :lower => -excess
    :either => excess.abs()
  }
}

// Returns the best score of any part of a group that has at least min_size records, or none if the
// group is too small to have such a part.
pub fn Scoring.best_within(self, group: Counts, min_size: Size) -> i128? {
  claim (result is none) == (group.hits + group.misses < min_size)
  claim if result is some(best) {
    every part: Counts {
      if part.hits <= group.hits
          and part.misses <= group.misses
          and part.hits + part.misses >= min_size {
        @score(part) <= best
      }
    }
  }

  if group.size() < min_size { return none }

  // The best part keeps all of one kind, and as few of the other as the minimum allows.
  most_hits = Counts { hits: group.hits, misses: max(min_size - group.hits, 0) }
  most_misses = Counts { hits: max(min_size - group.misses, 0), misses: group.misses }
  match @direction {
    :higher => @score(most_hits)
    :lower => @score(most_misses)
    :either => max(@score(most_hits), @score(most_misses))
  }
}
