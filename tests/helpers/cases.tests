// Records with a feature of every kind, on which the package is compared with the models.
import random
import subgroups { BandCount, Study }

pub type Amount = thousandths(i16) | minus_zero | infinity | minus_infinity

pub fn Amount.number(self) -> F64 {
  match self {
    :thousandths(count) => F64(count) / 1000.0
    :minus_zero => -0.0
    :infinity => F64.infinity()
    :minus_infinity => -F64.infinity()
  }
}

pub data Case { x: Amount?, kind: Text?, a: Bool?, b: Bool, c: Bool, is_hit: Bool }

pub fn study_of(cases: [Case], band_count: BandCount) -> Study<Case> {
  var study = Study.new(cases, case => case.is_hit)
  study.add_number("x", case => case.x.map(x => x.number()), cuts: :bands(band_count))
  study.add_category("kind", case => case.kind)
  study.add_flag("a", case => case.a)
  study.add_flag("b", case => case.b)
  study.add_flag("c", case => case.c)
  study
}

// No two of these are the same name, however alike they look.
const similar_names: List<Text> = ["a", " a", "A", ""]

// The outcome depends on up to four features together, so that long descriptions get listed.
pub fn random_cases(edit rng: random.Rng, count: Int) -> List<Case> {
  depth = rng.between(0, 4)
  inside = rng.float()
  outside = if rng.chance(0.5) { 1.0 - inside } else { inside * inside * inside }
  is_copy = rng.chance(0.3)
  List.filled_by(count, _ => {
    x = rng.below(4)
    (a, b) = (rng.chance(0.7), rng.chance(0.7))
    c = if is_copy { b } else { rng.chance(0.6) }
    is_inside = [b, x >= 1, a, c].first_items(depth).all(holds => holds)
    Case {
      x: if rng.chance(0.05) { none } else { Amount.thousandths(i16(1000 * (x - 2))) },
      kind: if rng.chance(0.01) { none } else { similar_names[min(rng.below(4), rng.below(4))] },
      a: if rng.chance(0.01) { none } else { a },
      b,
      c,
      is_hit: rng.chance(if is_inside { inside } else { outside }),
    }
  })
}

// Gives x many values, with ties and infinities, and makes one range of them mostly hits.
pub fn spread_out(edit cases: List<Case>, edit rng: random.Rng) {
  (step, from) = ([7, 250, 1000][rng.below(3)], rng.between(-20, 16))
  odd_ones: List<Amount> = [:minus_infinity, :minus_zero, :thousandths(0)]
  for edit case in cases {
    if case.x is none { continue }
    x = rng.between(-20, 20)
    case.x = :thousandths(i16(x * step))
    if x > 12 { case.x = :infinity } else if rng.chance(0.2) { case.x = odd_ones[rng.below(3)] }
    if from <= x < from + 12 and rng.chance(0.7) { case.is_hit = true }
  }
}
