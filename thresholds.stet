// Chooses the thresholds that a number is compared with.

part proofs/thresholds

import sorted/numbers

pub type BandCount = Int where it >= 2

pub type Cuts =
  | bands(BandCount)  // This many bands, or one for each value if there are fewer values.
  | at(List<F64>)     // Exactly these thresholds, in any order.

pub spec fn are_ascending(cuts: [F64]) -> Bool {
  every j in 0..cuts.size {
    every i in 0..j { cuts[i] < cuts[j] }
  }
}

// Says whether these thresholds are the ones that were given, or make the bands that were asked
// for.
pub spec fn obeys(chosen: [F64], cuts: Cuts, values: [F64?]) -> Bool {
  match cuts {
    :bands(count) => makes_bands(chosen, count, values.filter_map(value => value))
    :at(given) => (every cut in given { chosen.has(cut) })
      and every cut in chosen { given.has(cut) }
  }
}

// There are `count` bands, or fewer if each holds a single value, and none is empty.
spec fn makes_bands(cuts: [F64], count: Int, values: [F64]) -> Bool {
  cuts.size < count
    and (cuts.size == count - 1 or separates_all(cuts, values))
    and leaves_no_band_empty(cuts, values)
}

spec fn separates_all(cuts: [F64], values: [F64]) -> Bool {
  every low in values {
    every high in values {
      if low < high {
        any cut in cuts { low < cut <= high }
      }
    }
  }
}

// Each cut has a value in the band just below it, and one that isn't below it.
spec fn leaves_no_band_empty(cuts: [F64], values: [F64]) -> Bool {
  every at, cut in cuts {
    (any value in values { value < cut and (at == 0 or cuts[at - 1] <= value) })
      and any value in values { cut <= value }
  }
}

// Returns distinct thresholds in ascending order. Nothing that it's given may be NaN.
pub fn choose(cuts: Cuts, values: [F64?]) -> List<F64> {
  proved require every value in values { not (value is some(number) and number.is_nan()) }
  proved require if cuts is :at(given) {
    every cut in given { not cut.is_nan() }
  }

  claim are_ascending(result)
  claim obeys(result, cuts, values)

  match cuts {
    :bands(count) => band_edges(ascending(values.filter_map(value => value)), count)
    :at(given) => {
      var chosen = ascending(given)
      chosen.dedup()
      chosen
    }
  }
}

fn ascending(values: [F64]) -> List<F64> {
  claim result.size == values.size
  claim if values.all(value => not value.is_nan()) {
    (every value in values { result.has(value) })
      and (every value in result { values.has(value) })
      and every j in 0..result.size {
        every i in 0..j { result[i] <= result[j] }
      }
  }

  // Adding 0 turns -0 into 0, so that the order of the records can't decide which is printed.
  var sorted = values.map(value => value + 0.0)
  spec unsorted = sorted
  prove every at, value in values { value.is_nan() or unsorted[at] == value }
  numbers.sort_floats(edit sorted)
  prove every value in unsorted {
    any kept in sorted { identical(kept, value) }
  } by {
    count_of_identical(unsorted, value)
  }

  sorted
}

// A band can only start where the value changes.
fn band_edges(sorted: [F64], count: BandCount) -> List<F64> {
  proved require every j in 0..sorted.size {
    every i in 0..=j { sorted[i] <= sorted[j] }
  }

  claim are_ascending(result)
  claim makes_bands(result, count, sorted)

  var starts = List<Int>()
  for at in 1..sorted.size {
    invariant are_rising(starts)
    invariant every start in starts { 0 < start < at and sorted[start - 1] < sorted[start] }
    invariant every j in 0..min(at, sorted.size) {
      every i in 0..j {
        if sorted[i] < sorted[j] {
          any start in starts { i < start <= j }
        }
      }
    }

    if sorted[at - 1] < sorted[at] { starts.push(at) }
  }

  if starts.size >= count { starts = band_starts(starts, sorted.size, count) }
  starts.map(start => short_cut_between(sorted[start - 1], sorted[start]))
}

// The positions `from..to` of the sorted values.
type Band { from: Int, to: Int }

fn is_split_before(a: Band, b: Band) -> Bool { (a.from - a.to, a.from) < (b.from - b.to, b.from) }

// Picks count - 1 of the places where the value changes.
fn band_starts(changes: [Int], total: Size, count: BandCount) -> List<Int> {
  proved require changes.size >= count and are_rising(changes)
  proved require every change in changes { 0 < change < total }
  claim result.size == count - 1 and are_rising(result)
  claim every start in result { changes.has(start) }

  // Each edge moves from its equal share to the nearest change, so a feature that's nearly always 0
  // gets a cut that sets the other records apart. But several edges may move to the same one.
  var starts =
    Set.of(List.filled_by(count - 1, edge => nearest(changes, 2 * ((edge + 1) * total / count))))

  var bands = bands_between(starts.keys().sorted(), total)
  while starts.size < count - 1 {
    invariant every start in starts { changes.has(start) }
    invariant every change in changes { starts.has(change) or is_inside_one(change, bands.items()) }

    // Some change is unused, so there's always a band left to split.
    prove not bands.is_empty() by {
      if bands.is_empty() { pigeonhole(changes, change => change, starts.keys()) }
    }

    band = take_largest(edit bands)
    middle = nearest(changes, band.from + band.to)

    // If even the nearest change is outside the band, then the band holds a single value.
    if band.from < middle < band.to {
      starts.add(middle)
      add_band(edit bands, band.from, middle)
      add_band(edit bands, middle, band.to)
    }
  }

  starts.keys().sorted()
}

fn bands_between(starts: [Int], total: Size) -> Heap<Band> {
  claim every place in 1..total { starts.has(place) or is_inside_one(place, result.items()) }

  var bands = Heap<Band>(), from = 0
  for start in starts {
    invariant every place in 1..=from { starts.has(place) or is_inside_one(place, bands.items()) }

    add_band(edit bands, from, start)
    from = start
  }

  add_band(edit bands, from, total)
  bands
}

fn add_band(edit bands: Heap<Band>, from: Int, to: Int) {
  claim every place: Int {
    if from < place < to or is_inside_one(place, (old bands).items()) {
      is_inside_one(place, bands.items())
    }
  }

  bands.push(Band { from, to }, is_split_before)
}

fn take_largest(edit bands: Heap<Band>) -> Band {
  proved require not bands.is_empty()
  claim every place: Int {
    if is_inside_one(place, (old bands).items()) {
      result.from < place < result.to or is_inside_one(place, bands.items())
    }
  }

  bands.pop(is_split_before) else panic("there's a band left")
}

// Drops as many decimal places from `high` as it can while staying above `low`. That splits the
// records just as `high` would, and is easier to read.
fn short_cut_between(low: F64, high: F64) -> F64 {
  claim if low < high { low < result <= high }

  // Scaling the float would be wrong, since 0.29 * 100 comes out just under 29.
  (digits, exponent) = high.decimal_digits() else return high
  for places in 0..-exponent {
    // There are at most 17 digits to drop.
    kept = digits.floor_div(10.pow(min(-exponent - places, 17)))
    cut = F64.from_decimal(kept, -places)
    if low < cut <= high { return cut }
  }

  high
}

// Of two that are as near, it returns the lower. The ideal is doubled, since the middle of a band
// may be half way between two positions.
fn nearest(changes: [Int], twice_ideal: Int) -> Int {
  proved require are_rising(changes)
  claim changes.has(result)
  claim every change in changes {
    (2 * result - twice_ideal).abs() <= (2 * change - twice_ideal).abs()
  }

  next = changes.partition_point(change => 2 * change < twice_ideal)
  neighbors = changes[max(next - 1, 0)..].first_items(2)
  neighbors.min_by(change => (2 * change - twice_ideal).abs())
    else panic("the values aren't all the same")
}
