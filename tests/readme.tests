// The examples in README.md, with the answers that it shows.
import subgroups { RateLimits, Study }
import ./helpers/answers { listed, summary }
import ./helpers/orders { batch }

data Order { amount: Int, is_weekend: Bool, region: Text, has_failed: Bool }

const first_orders: List<Order> = List.filled_by(700, n => {
  (amount, is_weekend) = (n % 4 * 50, n % 7 >= 5)
  has_failed = (amount >= 100 and is_weekend) or n % 25 == 0
  Order { amount, is_weekend, region: ["north", "south", "west"][n % 3], has_failed }
})

fn first_study() -> Study<Order> {
  var study = Study.new(first_orders, order => order.has_failed)
  study.add_number("amount", order => F64(order.amount))
  study.add_flag("weekend", order => order.is_weekend)
  study.add_category("region", order => order.region)
  study
}

test "the README's first search lists three variants of one cause" {
  expect first_study().search(min_size: 20, top: 3).text() == """
    700 records, 124 hits (17.7%)
    #  description                size  hits    rate  excess  overlap
    1  amount >= 100 and weekend   100   100  100.0%    82.3  -
    2  amount >= 50 and weekend    150   102   68.0%    75.4  100 in #1
    3  weekend                     200   104   52.0%    68.6  150 in #2
    """
}

test "the README's first orders have one cause" {
  study = first_study()
  breakdown = study.breakdown(20)
  expect summary(breakdown)
    == ["amount >= 100 and weekend: 100 100 96.0 16.3", "everything else: 600 24 - -"]
  expect breakdown.text() == """
    700 records, 124 hits (17.7%)
    #  description                fits  size  hits    rate  extra  strength
    1  amount >= 100 and weekend   100   100   100  100.0%   96.0      16.3
    -  everything else               -   600    24    4.0%      -         -
    Nothing else stands out.
    """
  expect not breakdown.has_more
}

test "the README's limit leaves out the weekend" {
  study = first_study()
  expect study.search(min_size: 20, top: 3, limits: RateLimits(lowest: 0.6)).text() == """
    700 records, 124 hits (17.7%)
    #  description                size  hits    rate  excess  overlap
    1  amount >= 100 and weekend   100   100  100.0%    82.3  -
    2  amount >= 50 and weekend    150   102   68.0%    75.4  100 in #1
    """
}

test "the README's small group that always fails needs a lower least strength" {
  set_time_limit(120s)
  positions = List.filled_by(1_000_000, order => order)
  var study = Study.new(positions, order => order < 50_000)
  study.add_flag("gift", order => order < 500)
  expect listed(study.search(20)) == ["gift: 475.0"]
  expect study.breakdown(20).rows.size == 1
  expect study.breakdown(min_size: 20, min_strength: 4, limits: RateLimits(lowest: 0.9)).text()
    == """
      1,000,000 records, 50,000 hits (5.0%)
      #  description      fits    size   hits    rate  extra  strength
      1  gift              500     500    500  100.0%  475.2       4.4
      -  everything else     -  999500  49500    5.0%      -         -
      Nothing else stands out.
      """
}

test "the README's cause needs about 545 excess hits" {
  set_time_limit(120s)
  gifts = each(573, 574)  // Their excess is 544.35 or 545.3.
  positions = List.filled_by(1_000_000, order => order)
  var study = Study.new(positions, order => order < 50_000)
  study.add_flag("gift", order => order < gifts)
  expect study.breakdown(20).rows.size == 1 + Int(gifts == 574)
}

test "a rare flag that has nothing to do with a cause can join its description" {
  orders = batch((true, false), 999, 400)
    + batch((true, true), 1, 0)
    + batch((false, false), 8990, 270)
    + batch((false, true), 10, 0)
  var study = Study.new(orders, order => order.is_hit)
  study.add_flag("gift", order => order.kind.0)
  study.add_flag("staff", order => order.kind.1)
  report = study.search(20)
  expect listed(report) == ["gift and not staff: 333.1", "gift: 333.0", "not staff: 0.7"]
  expect report.groups.map(group => group.size) == [999, 1000, 9989]
  expect summary(study.breakdown(20))
    == ["gift and not staff: 999 400 370.0 26.6", "everything else: 9001 270 - -"]
}
