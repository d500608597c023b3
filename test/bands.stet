// Times the choice of very many bands for a number that's mostly 0, where nearly all of them come
// from splitting.
import subgroups { BandCount, Study }

fn time_of(refunds: [Int], band_count: BandCount) -> Duration {
  start = Clock.monotonic()
  var study = Study.new(refunds, refund => refund > 800)
  study.add_number("refund", refund => F64(refund), cuts: :bands(band_count))
  time = Clock.monotonic() - start
  if study.conditions().size != 2 * (band_count - 1) { panic("there should be {band_count} bands") }
  time
}

fn main() {
  refunds = List.filled_by(2_000_000, order => if order % 10 == 0 { order } else { 0 })
  (few, many) = (time_of(refunds, 8), time_of(refunds, 200_000))
  Console.print("{few} for 8 bands, and {many} for 200,000")
  if many > few * 50 + 1s { panic("splitting bands takes too long") }
}
