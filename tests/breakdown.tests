// Breakdowns whose rows were worked out by hand.
import subgroups { Breakdown, Condition, Problem, Row, Study }
import ./helpers/answers { summary }
import ./helpers/orders { Flags, Order, batch, by_flags, flag, flagged_orders }

fn sizes(breakdown: Breakdown) -> List<Size> { breakdown.rows.map(row => row.size) }

test "a row takes what fits it and no earlier row took" {
  breakdown = by_flags(flagged_orders).breakdown(20, known: [[flag("weekend")], [flag("prepaid")]])
  expect breakdown.size == 1000 and breakdown.hits == 164
  expect sizes(breakdown) == [200, 100, 700]
  expect breakdown.rows.map(row => row.hits) == [110, 40, 14]
  expect breakdown.rows.map(row => row.fits) == [200, 140, none]
  expect breakdown.rows.map(row => row.rate()) == [0.55, 0.4, 0.02]
  expect breakdown.rows.map(row => row.extra) == [106.0, 38.0, none]
  expect breakdown.rows[1].positions == List.filled_by(100, at => Size(200 + at))
  expect breakdown.rows[2].conditions.is_empty()
}

test "known descriptions are listed even if they take nothing, or everything" {
  known: List<List<Condition>> = [
    [flag("weekend")],
    [flag("weekend"), flag("prepaid")],
    [flag("weekend", false)],
  ]
  breakdown = by_flags(flagged_orders).breakdown(20, known: known)
  expect sizes(breakdown) == [200, 0, 800, 0]
  expect breakdown.rows.map(row => row.fits) == [200, 40, 800, none]
  expect breakdown.rows.map(row => row.rate()) == [0.55, none, 0.0675, none]
  expect breakdown.rows.all(row => row.extra is none) and not breakdown.has_more
}

test "a row that took nothing has no rate, and no extra hits" {
  breakdown = by_flags(flagged_orders).breakdown(20, known: [[flag("weekend")], [flag("weekend")]])
  expect breakdown.rows[1].rate() is none and breakdown.rows[1].extra == 0.0
}

test "a known description has to be one that the study can test" {
  // It's checked even if there are no records for it to take.
  study = by_flags(flagged_orders[..each(0, 1000)])
  expect study.breakdown(20, known: [[flag("abroad")]]) fails :unknown_feature("abroad")
  expect study.breakdown(20, known: [[flag("weekend")], []]) fails :empty_description(1)
  expect study.breakdown(20, known: [[flag("abroad")], []]) fails :unknown_feature("abroad")

  number = Condition { feature: "prepaid", test: :below(1.0) }
  known: List<List<Condition>> = [
    [flag("weekend")],
    [flag("weekend", false)],
    [flag("prepaid"), number],
  ]
  expect study.breakdown(20, known: known) fails :wrong_kind_of_test(_)
}

test "each cause is found among the records that are left" {
  (min_size, max_causes) = each((20, 10), (20, 2), (100, 10))
  breakdown = by_flags(flagged_orders).breakdown(min_size, max_causes)
  expect summary(breakdown)
    == ["weekend: 200 110 106.0 13.2", "prepaid: 100 40 38.0 9.4", "everything else: 700 14 - -"]
  expect breakdown.rows[1].positions == List.filled_by(100, at => Size(200 + at))
  expect not breakdown.has_more
}

test "it says whether one more cause would have been listed" {
  limited = by_flags(flagged_orders).breakdown(20, max_causes: 1)
  expect summary(limited) == ["weekend: 200 110 96.5 13.2", "everything else: 800 54 - -"]
    and limited.has_more

  // Only 100 of the 140 prepaid orders are left.
  finished = by_flags(flagged_orders).breakdown(101, max_causes: each(1, 10))
  expect finished.rows == limited.rows and not finished.has_more
}

test "a cause of lower rates has a negative extra and a positive strength" {
  swapped = flagged_orders.map(order => Order { ..order, is_hit: not order.is_hit })
  expect summary(by_flags(swapped).breakdown(20, direction: :lower))
    == ["weekend: 200 90 -106.0 13.2", "prepaid: 100 60 -38.0 9.4", "everything else: 700 686 - -"]
}

test "known descriptions come first, and don't count as found causes" {
  study = by_flags(flagged_orders)
  breakdown = study.breakdown(20, max_causes: each(1, 10), known: [[flag("prepaid")]])
  expect summary(breakdown)
    == ["prepaid: 140 70 67.2 -", "weekend: 160 80 76.8 13.7", "everything else: 700 14 - -"]
  expect breakdown.rows.map(row => row.fits) == [140, 200, none] and not breakdown.has_more

  none_found = study.breakdown(20, max_causes: 0, known: [[flag("prepaid")]])
  expect summary(none_found) == ["prepaid: 140 70 54.7 -", "everything else: 860 94 - -"]
    and none_found.has_more
}

// Of 100 records, 50 are hits and 45 are abroad.
fn study_of_abroad(records: [Int], hits_abroad: Size) -> Study<Int> {
  var study = Study.new(records, at => at < hits_abroad or at >= 50 + hits_abroad)
  study.add_flag("abroad", at => at < 45)
  study
}

test "exactly the least strength is enough" {
  records = List.filled_by(100, at => at)
  enough = study_of_abroad(records, 35).breakdown(20)
  expect summary(enough) == ["abroad: 45 35 22.7 5.0", "everything else: 55 15 - -"]
  expect enough.rows[0].strength == 5.0

  weaker = study_of_abroad(records, 34)
  dropped = weaker.breakdown(20, max_causes: each(0, 10))
  expect summary(dropped) == ["everything else: 100 50 - -"] and not dropped.has_more
  expect summary(weaker.breakdown(20, min_strength: 4))
    == ["abroad: 45 34 20.9 4.6", "everything else: 55 16 - -"]
}

test "cuts aren't chosen again" {
  amounts = List.filled_by(1000, at => at + 1)
  var study = Study.new(amounts, amount => amount <= 100 or amount >= 751)
  study.add_number("amount", amount => F64(amount), cuts: :bands(4))
  expect summary(study.breakdown(20)) == [
    "amount >= 751: 250 250 250.0 21.5",
    "amount < 251: 250 100 100.0 14.3",
    "everything else: 500 0 - -",
  ]
}

test "by default it finds ten causes of up to three conditions" {
  records = List.filled_by(8000, at => at)
  var by_bits = Study.new(records, at => at % 16 == 15)
  for bit in 0..4 { by_bits.add_flag("b{bit}", at => ((at >> bit) & 1) == 1) }
  expect by_bits.breakdown(20).rows[0].conditions.size == 3

  var by_shop = Study.new(records, at => at % 40 < 12)
  by_shop.add_category("shop", at => "{at % 40}")
  expect sizes(by_shop.breakdown(20)) == List.filled(10, Size(200)) + [6000]
}

test "the largest limits mean no limit" {
  study = by_flags(flagged_orders)
  expect study.breakdown(0, max_causes: 1 << 56, max_conditions: 1 << 56) == study.breakdown(20)
  expect sizes(study.breakdown(0, min_strength: 1 << 56)) == [1000]
}

test "a breakdown prints as a table" {
  (min_size, max_causes) = each((20, 10), (20, 2), (100, 10))
  expect by_flags(flagged_orders).breakdown(min_size, max_causes).text() == """
    1,000 records, 164 hits (16.4%)
    #  description      fits  size  hits   rate  extra  strength
    1  weekend           200   200   110  55.0%  106.0      13.2
    2  prepaid           140   100    40  40.0%   38.0       9.4
    -  everything else     -   700    14   2.0%      -         -
    Nothing else stands out.
    """
}

test "a known row prints as known, and the last line says if causes are left" {
  expect by_flags(flagged_orders).breakdown(20, max_causes: 0, known: [[flag("prepaid")]]).text()
    == """
      1,000 records, 164 hits (16.4%)
      #  description      fits  size  hits   rate  extra  strength
      1  prepaid           140   140    70  50.0%   54.7     known
      -  everything else     -   860    94  10.9%      -         -
      More causes are left.
      """
}

test "what a row lacks prints as a dash" {
  known: List<List<Condition>> = [
    [flag("weekend")],
    [flag("weekend"), flag("prepaid")],
    [flag("weekend", false)],
  ]
  expect by_flags(flagged_orders).breakdown(20, known: known).text() == """
    1,000 records, 164 hits (16.4%)
    #  description          fits  size  hits   rate  extra  strength
    1  weekend               200   200   110  55.0%      -     known
    2  weekend and prepaid    40     0     0      -      -     known
    3  not weekend           800   800    54   6.8%      -     known
    -  everything else         -     0     0      -      -         -
    Nothing else stands out.
    """
}

test "every rate has the places that the rarest one needs, even if that's the last row's" {
  records = batch(Flags { is_weekend: true }, 100, 50) + batch(Flags {}, 4000, 1)
  expect by_flags(records).breakdown(20).text() == """
    4,100 records, 51 hits (1.244%)
    #  description      fits  size  hits     rate  extra  strength
    1  weekend           100   100    50  50.000%   50.0      13.7
    -  everything else     -  4000     1   0.025%      -         -
    Nothing else stands out.
    """
}

test "the rows have the places that the heading needs, and an extra keeps its sign" {
  records = batch(Flags { is_weekend: true }, 991, 0) + batch(Flags {}, 9, 9)
  expect by_flags(records).breakdown(20, direction: :lower).text() == """
    1,000 records, 9 hits (0.90%)
    #  description      fits  size  hits     rate   extra  strength
    1  weekend           991   991     0    0.00%  -991.0       6.0
    -  everything else     -     9     9  100.00%       -         -
    Nothing else stands out.
    """
}

test "a study with no causes prints its last row, unless it has no records" {
  expect by_flags([]).breakdown(0, known: [[flag("weekend")]]).text() == "There are no records."
  expect by_flags(flagged_orders[..1]).breakdown(0, min_strength: 0).text() == """
    1 record, 1 hit (100.0%)
    #  description      fits  size  hits    rate  extra  strength
    -  everything else     -     1     1  100.0%      -         -
    Nothing else stands out.
    """
}

test "a known description may use cuts and categories that the study doesn't offer" {
  amounts = List.filled_by(100, at => at)
  var study = Study.new(amounts, amount => amount == 99)
  study.add_number("amount", amount => F64(amount), cuts: :bands(2))
  study.add_category("region", _ => "north")
  known: List<List<Condition>> = [
    [Condition { feature: "region", test: :equals("south") }],
    [Condition { feature: "amount", test: :below(0.0 / 0.0) }],
    [Condition { feature: "amount", test: :below(2.5) }],
  ]

  // The third row has 0.03 fewer hits than the last row's rate would give it.
  expect summary(study.breakdown(20, known: known)) == [
    `region = "south": 0 0 0.0 -`,
    "amount < NaN: 0 0 0.0 -",
    "amount < 2.5: 3 0 -0.0 -",
    "everything else: 97 1 - -",
  ]
}

test "a found row can be passed back as known, but the last row can't" {
  orders = batch(false, 100, 60) + batch(true, 900, 45)
  var study = Study.new(orders, order => order.is_hit)
  study.add_category("card", order => if order.kind { "visa" } else { none })
  found = study.breakdown(20)
  expect summary(found) == ["card is missing: 100 60 55.0 10.2", "everything else: 900 45 - -"]

  known = found.rows.map(row => row.conditions)
  expect study.breakdown(20, known: known) fails :empty_description(1)
  expect Problem.empty_description(1).text() == "the known description at 1 has no conditions"

  again = study.breakdown(20, known: known[..1])
  expect again.rows == found.rows.map(row => Row { ..row, strength: none })
  expect again.text() == found.text().replace(" 10.2", "known")
}
