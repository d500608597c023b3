// How far a group stands out from what chance would usually do.

import big { Integer }
import ./score { Counts, Scoring, exact_score }

// A group's excess, without its sign, over half the square root of (hits * misses / records). Its
// square is kept as an exact fraction, whose parts can be too large for an i128.
pub type Strength { numerator: Integer, denominator: Integer }

pub fn Strength.of(group: Counts, overall: Counts) -> Strength {
  spec exact = exact_score(
    group.hits + group.misses,
    group.hits,
    overall.hits + overall.misses,
    overall.hits,
    :either,
  )
  claim every least: Size {
    result.is_at_least(least) == reaches(exact, overall.hits, overall.misses, least)
  }

  // A score is the excess times the number of records.
  score = Integer.from_i128(Scoring { overall, direction: :either }.score(group))
  Strength {
    numerator: score.mul(score).mul_int(4),
    denominator: Integer.from_int(overall.size()).mul_int(overall.hits).mul_int(overall.misses),
  }
}

pub fn Strength.is_at_least(self, least: Size) -> Bool {
  @numerator.compare(@denominator.mul_int(least).mul_int(least)) >= 0
}

// The square is rounded only once, so a strength of exactly 5 doesn't come out just under 5.
pub fn Strength.to_float(self) -> F64 {
  square = @numerator.divide_to_float(@denominator)
    else panic("a group only stands out among both hits and misses")
  square.sqrt()
}

// The rule, with both sides squared and multiplied by the square of the number of records.
pub spec fn reaches(score: Int, hits: Int, misses: Int, least: Int) -> Bool {
  4 * score * score >= least * least * hits * misses * (hits + misses)
}
