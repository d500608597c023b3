// How far a group stands out from what chance would usually do.

import big { Integer }
import ./score { Counts, Scoring }

// A group's excess, without its sign, over half the square root of (hits * misses / records). Its
// square is kept as an exact fraction, whose parts can be too large for an i128.
pub type Strength { numerator: Integer, denominator: Integer }

pub fn Strength.of(group: Counts, overall: Counts) -> Strength {
  // A score is the excess times the number of records.
  score = Integer.from_i128(Scoring { overall, direction: :either }.score(group))
  Strength {
    numerator: score.mul(score).mul_int(4),
    denominator: Integer.from_int(overall.size()).mul_int(overall.hits).mul_int(overall.misses),
  }
}

pub fn Strength.is_at_least(self, least: Size) -> Bool {
  @numerator.compare(@denominator.mul_int(least).mul_int(least)) >= 0
}

// The square is rounded only once, so a strength of exactly 5 doesn't come out just under 5.
pub fn Strength.to_float(self) -> F64 {
  square = @numerator.divide_to_float(@denominator)
    else panic("a group only stands out among both hits and misses")
  square.sqrt()
}
