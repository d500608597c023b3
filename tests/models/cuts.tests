// Works out a number's cuts from the rules in NOTES.md, in whole numbers.
import ../helpers/cases { Amount }

// This stands for infinity. It's beyond any i16, and has no decimal places to drop.
const endless = 1_000_000

fn in_thousandths(amount: Amount) -> Int {
  match amount {
    :thousandths(count) => count
    :minus_zero => 0
    :infinity => endless
    :minus_infinity => -endless
  }
}

pub fn model_cuts(amounts: [Amount], band_count: Int) -> List<F64> {
  values = amounts.map(amount => in_thousandths(amount))
  distinct = Set.of(values).keys().sorted()
  var lowest_of_bands = distinct.filter(value => value != distinct[0])
  if distinct.size > band_count {
    lowest_of_bands = List.filled_by(band_count - 1, edge => {
      ideal = (edge + 1) * values.size / band_count
      distinct[1..].min_by(value => (values.count(other => other < value) - ideal).abs())
        else panic("there are several values")
    })
  }

  lowest_of_bands = Set.of(lowest_of_bands).keys().sorted()
  while lowest_of_bands.size + 1 < band_count {
    added = next_split(values, lowest_of_bands) else break
    lowest_of_bands = (lowest_of_bands + [added]).sorted()
  }

  lowest_of_bands.map(lowest => {
    rounded = [1000, 100, 10, 1].map(step => lowest.floor_div(step) * step)
    cut = rounded.first_where(cut => not values.any(value => cut <= value < lowest)) else lowest
    if cut == endless { F64.infinity() } else { F64(cut) / 1000.0 }
  })
}

// Returns the lowest value of the band that one more split would make.
fn next_split(values: [Int], lowest_of_bands: [Int]) -> Int? {
  bands = List.filled_by(lowest_of_bands.size + 1, at => {
    values.filter(value => lowest_of_bands.count(lowest => lowest <= value) == at).sorted()
  })

  mixed = bands.filter(band => band.first() != band.last())
  largest = try mixed.max_by(band => band.size)
  places = largest.filter(value => value != largest[0])
  places.min_by(place => {
    (largest.count(value => value < place) - largest.count(value => value >= place)).abs()
  })
}
