// Breakdowns whose rows were worked out by hand.
import subgroups { Breakdown, Condition, Study }

data Order { is_weekend: Bool, is_prepaid: Bool, is_hit: Bool }

fn batch(size: Size, hits: Size, is_weekend: Bool, is_prepaid: Bool) -> List<Order> {
  List.filled_by(size, at => Order { is_weekend, is_prepaid, is_hit: at < hits })
}

const orders: List<Order> = batch(40, 30, true, true)
  + batch(160, 80, true, false)
  + batch(100, 40, false, true)
  + batch(700, 14, false, false)

fn study_of(records: [Order]) -> Study<Order> {
  var study = Study.new(records, order => order.is_hit)
  study.add_flag("weekend", order => order.is_weekend)
  study.add_flag("prepaid", order => order.is_prepaid)
  study
}

fn flag(feature: Str, is_set: Bool = true) -> Condition {
  Condition { feature, test: :flag_is(is_set) }
}

fn sizes(breakdown: Breakdown) -> List<Size> { breakdown.rows.map(row => row.size) }

test "a row takes what fits it and no earlier row took" {
  breakdown = study_of(orders).breakdown(known: [[flag("weekend")], [flag("prepaid")]])
  expect breakdown.size == 1000 and breakdown.hits == 164
  expect sizes(breakdown) == [200, 100, 700]
  expect breakdown.rows.map(row => row.hits) == [110, 40, 14]
  expect breakdown.rows.map(row => row.fits) == [200, 140, none]
  expect breakdown.rows.map(row => row.rate()) == [0.55, 0.4, 0.02]
  expect breakdown.rows.map(row => row.extra) == [106.0, 38.0, none]
  expect breakdown.rows[1].positions == List.filled_by(100, at => Size(200 + at))
  expect breakdown.rows[2].conditions.is_empty()
}

test "known descriptions are listed even if they take nothing, or everything" {
  known: List<List<Condition>> = [
    [flag("weekend")],
    [flag("weekend"), flag("prepaid")],
    [flag("weekend", false)],
  ]
  breakdown = study_of(orders).breakdown(known: known)
  expect sizes(breakdown) == [200, 0, 800, 0]
  expect breakdown.rows.map(row => row.fits) == [200, 40, 800, none]
  expect breakdown.rows.map(row => row.rate()) == [0.55, none, 0.0675, none]
  expect breakdown.rows.all(row => row.extra is none)
}

test "a row that took nothing has no rate, and no extra hits" {
  breakdown = study_of(orders).breakdown(known: [[flag("weekend")], [flag("weekend")]])
  expect breakdown.rows[1].rate() is none and breakdown.rows[1].extra == 0.0
}

test "a known description has to be one that the study can test" {
  // It's checked even if there are no records for it to take.
  study = study_of(orders[..each(0, 1000)])
  expect study.breakdown(known: [[flag("abroad")]]) fails :unknown_feature("abroad")
  expect study.breakdown(known: [[flag("weekend")], []]) fails :empty_description(1)

  number = Condition { feature: "prepaid", test: :below(1.0) }
  known: List<List<Condition>> = [
    [flag("weekend")],
    [flag("weekend", false)],
    [flag("prepaid"), number],
  ]
  expect study.breakdown(known: known) fails :wrong_kind_of_test(_)
}
