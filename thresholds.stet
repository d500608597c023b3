// Chooses the thresholds that a number is compared with.

import sorted/numbers

pub type BandCount = Int where it >= 2

pub type Cuts =
  | bands(BandCount)  // This many bands, or one for each value if there are fewer values.
  | at(List<F64>)     // Exactly these thresholds, in any order.

pub spec fn are_ascending(cuts: [F64]) -> Bool {
  every j in 0..cuts.size {
    every i in 0..j { cuts[i] < cuts[j] }
  }
}

// Says whether these thresholds are the ones that were given, or make no more bands than that.
pub spec fn obeys(chosen: [F64], cuts: Cuts) -> Bool {
  match cuts {
    :bands(count) => chosen.size < count
    :at(given) => (every cut in given { chosen.has(cut) })
      and every cut in chosen { given.has(cut) }
  }
}

// Returns distinct thresholds in ascending order. Nothing that it's given may be NaN.
pub fn choose(cuts: Cuts, values: [F64?]) -> List<F64> {
  proved require if cuts is :at(given) {
    every cut in given { not cut.is_nan() }
  }

  claim are_ascending(result)
  claim obeys(result, cuts)

  var chosen = match cuts {
    :bands(count) => ascending(band_edges(ascending(values.filter_map(value => value)), count))
    :at(given) => ascending(given)
  }

  chosen.dedup()
  chosen
}

fn ascending(values: [F64]) -> List<F64> {
  claim result.size == values.size
  claim if values.all(value => not value.is_nan()) {
    (every value in values { result.has(value) })
      and (every value in result { values.has(value) })
      and every j in 0..result.size {
        every i in 0..j { result[i] <= result[j] }
      }
  }

  // Adding 0 turns -0 into 0, so that the order of the records can't decide which is printed.
  var sorted = values.map(value => value + 0.0)
  spec unsorted = sorted
  prove every at, value in values { value.is_nan() or unsorted[at] == value }
  numbers.sort_floats(edit sorted)
  prove every value in unsorted {
    any kept in sorted { identical(kept, value) }
  } by {
    count_of_identical(unsorted, value)
  }

  sorted
}

// A band can only start where the value changes.
fn band_edges(sorted: [F64], count: BandCount) -> List<F64> {
  claim result.size < count
  claim every cut in result { not cut.is_nan() }

  var starts = List<Int>()
  for at in 1..sorted.size {
    if sorted[at - 1] < sorted[at] { starts.push(at) }
  }

  if starts.size >= count { starts = band_starts(starts, sorted.size, count) }
  starts.map(start => short_cut_between(sorted[start - 1], sorted[start]))
}

// The positions `from..to` of the sorted values.
type Band { from: Int, to: Int }

fn is_split_before(a: Band, b: Band) -> Bool { (a.from - a.to, a.from) < (b.from - b.to, b.from) }

// Picks count - 1 of the places where the value changes.
fn band_starts(changes: [Int], total: Size, count: BandCount) -> List<Int> {
  // Each edge moves from its equal share to the nearest change, so a feature that's nearly always 0
  // gets a cut that sets the other records apart. But several edges may move to the same one.
  var starts =
    Set.of(List.filled_by(count - 1, edge => nearest(changes, 2 * ((edge + 1) * total / count))))

  edges = [0] + starts.keys().sorted() + [total]
  var bands = Heap.of(
    List.filled_by(edges.size - 1, at => Band { from: edges[at], to: edges[at + 1] }),
    is_split_before,
  )

  while starts.size < count - 1 {
    band = bands.pop(is_split_before) else panic("there are more values than bands")
    middle = nearest(changes, band.from + band.to)

    // If even the nearest change is outside the band, then the band holds a single value.
    if band.from < middle < band.to {
      starts.add(middle)
      bands.push(Band { from: band.from, to: middle }, is_split_before)
      bands.push(Band { from: middle, to: band.to }, is_split_before)
    }
  }

  starts.keys().sorted()
}

// Drops as many decimal places from `high` as it can while staying above `low`. That splits the
// records just as `high` would, and is easier to read.
fn short_cut_between(low: F64, high: F64) -> F64 {
  claim if low < high { low < result <= high }

  // Scaling the float would be wrong, since 0.29 * 100 comes out just under 29.
  (digits, exponent) = high.decimal_digits() else return high
  for places in 0..-exponent {
    // There are at most 17 digits to drop.
    kept = digits.floor_div(10.pow(min(-exponent - places, 17)))
    cut = F64.from_decimal(kept, -places)
    if low < cut <= high { return cut }
  }

  high
}

// Of two that are as near, it returns the lower. The ideal is doubled, since the middle of a band
// may be half way between two positions.
fn nearest(changes: [Int], twice_ideal: Int) -> Int {
  claim changes.has(result)

  next = changes.partition_point(change => 2 * change < twice_ideal)
  neighbors = changes[max(next - 1, 0)..].first_items(2)
  neighbors.min_by(change => (2 * change - twice_ideal).abs())
    else panic("the values aren't all the same")
}
