// Checks a number's cuts, by hand and against their model.
import subgroups { BandCount, Cuts, Study }
import ./helpers/cases { Amount }
import ./helpers/sequences { counting }
import ./models/cuts { model_cuts }

fn cuts_of<Record>(study: Study<Record>) -> List<F64> {
  study.conditions()
    .filter_map(condition => if condition.test is :at_least(cut) { some(cut) } else { none })
}

fn chosen_cuts(amounts: [Amount], cuts: Cuts) -> List<F64> {
  var study = Study.new(amounts, _ => true)
  study.add_number("x", amount => amount.number(), cuts: cuts)
  cuts_of(study)
}

const up_to_24: List<Amount> = List.filled_by(24, at => Amount.thousandths(i16(1000 * at)))

test "a number gets eight bands unless the caller says otherwise" {
  var study = Study.new(up_to_24, _ => true)
  study.add_number("x", amount => amount.number())
  expect cuts_of(study) == [3.0, 6.0, 9.0, 12.0, 15.0, 18.0, 21.0]
  expect chosen_cuts(up_to_24, :bands(2)) == [12.0]
  expect chosen_cuts(up_to_24, :bands(3)) == [8.0, 16.0]
  expect chosen_cuts(up_to_24, :bands(23)).size == 22
  expect chosen_cuts(up_to_24, :bands(each(24, 1000))).size == 23
}

fn cuts_of_whole(numbers: [Int], band_count: BandCount, missing_count: Size = 0) -> List<F64> {
  records = numbers.map(number => some(F64(number))) + List<F64?>.filled(missing_count, none)
  var study = Study.new(records, _ => true)
  study.add_number("x", record => record, cuts: :bands(band_count))
  cuts_of(study)
}

const refunds: List<Int> = List.filled(900, 0) + counting(1, 100)

test "a number that's mostly its lowest value gets all its bands" {
  expect cuts_of_whole(refunds, 4) == [1.0, 26.0, 51.0]
  expect cuts_of_whole(refunds, 5) == [1.0, 26.0, 51.0, 76.0]
  expect cuts_of_whole(refunds, 8) == [1.0, 13.0, 26.0, 38.0, 51.0, 63.0, 76.0]
}

test "a fault in the largest refunds is found" {
  var study = Study.new(refunds, refund => refund >= 76)
  study.add_number("refund", refund => F64(refund), cuts: :bands(5))
  best = study.search(min_size: 10).groups[0]
  expect best.description() == "refund >= 76" and best.size == 25 and best.hits == 25
}

test "a number that's mostly its highest value gets all its bands" {
  expect cuts_of_whole(List.filled(900, 100) + counting(0, 99), 5) == [25.0, 50.0, 75.0, 100.0]
}

test "both sides of a common value are split, and missing values play no part" {
  balances = List.filled(900, 0) + counting(-40, -1) + counting(1, 60)
  expect cuts_of_whole(balances, 5, missing_count: 500) == [-20.0, 0.0, 1.0, 31.0]
}

test "nothing is split if there are enough bands, or each holds one value" {
  expect cuts_of_whole(counting(1, 100), 4) == [26.0, 51.0, 76.0]
  expect cuts_of_whole([0, 0, 0, 5, 7], 8) == [5.0, 7.0]
}

test "the cuts agree with the model for every mix of five rare and common values" {
  band_count = each(2, 3, 4)
  for mix in 0..1024 {
    amounts = counting(0, 4).flat_map(at => {
      List.filled([1, 2, 3, 20][(mix >> (2 * at)) & 3], Amount.thousandths(i16(1234 * at)))
    })

    expect chosen_cuts(amounts, :bands(band_count)) == model_cuts(amounts, band_count)
  }
}

test "the cuts agree with the model where most records have one value" (
  amounts: List<Amount>,
  common: Amount,
  extra: u8,
) {
  band_count = BandCount(2 + Int(extra) % 30)
  all = amounts + up_to_24 + List.filled(200, common)
  expect chosen_cuts(all, :bands(band_count)) == model_cuts(all, band_count)
}

test "the cuts agree with the model" (amounts: List<Amount>, repeats: List<u8>, extra: u8) {
  band_count = BandCount(2 + Int(extra) % 12)
  all = amounts + repeats.filter_map(at => amounts.get(at % 8))
  expect chosen_cuts(all, :bands(band_count)) == model_cuts(all, band_count)
}

test "the cut between two close amounts agrees with the model" {
  gap = each(1, 2, 20)
  for low in -1200..1200 {
    pair = [Amount.thousandths(i16(low)), Amount.thousandths(i16(low + gap))]
    expect chosen_cuts(pair, :bands(2)) == model_cuts(pair, 2)
  }
}

test "a cut drops its needless places however small the numbers are" (
  digits: i32,
  gap: u32,
  scale: u8,
) {
  (high, low, places) = (Int(digits), Int(digits) - 1 - gap, Int(scale))
  rounded = List.filled_by(places + 1, kept => {
    F64.from_decimal(high.floor_div(10.pow(min(places - kept, 12))), -kept)
  })

  pair = [F64.from_decimal(low, -places), F64.from_decimal(high, -places)]
  var study = Study.new(pair, _ => true)
  study.add_number("x", number => number)
  expect cuts_of(study) == rounded.filter(cut => cut > pair[0]).first_items(1)
}
