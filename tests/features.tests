import subgroups { Condition, Study, Test }

data Order { amount: F64?, region: Text?, is_gift: Bool?, has_failed: Bool = false }

const orders: List<Order> = [
  Order { amount: 5.0, region: "north", is_gift: true },
  Order { amount: 10.0, region: "", is_gift: false },
  Order { amount: none, region: none, is_gift: none },
  Order { amount: 20.0, region: "north", is_gift: false },
]

fn study_of_orders() -> Study<Order> {
  var study = Study.new(orders, order => order.has_failed)
  study.add_number("amount", order => order.amount)
  study.add_category("region", order => order.region)
  study.add_flag("gift", order => order.is_gift)
  study
}

fn passing(feature: Str, take test: Test) -> List<Size> {
  study_of_orders().matching([Condition { feature, test }])
}

expect passing("amount", :at_least(10.0)) == [1, 3]
expect passing("amount", :below(10.0)) == [0]
expect passing("region", :equals("north")) == [0, 3]
expect passing("region", :equals("")) == [1]
expect passing("region", :equals("North")).is_empty()
expect passing("gift", :flag_is(true)) == [0]
expect passing("gift", :flag_is(false)) == [1, 3]
expect passing(each("amount", "region", "gift"), :is_missing) == [2]

expect passing("price", :is_missing) fails :unknown_feature("price")
expect passing(each("amount", "gift"), :equals("5")) fails :wrong_kind_of_test(_)
expect passing(each("region", "gift"), :below(1.0)) fails :wrong_kind_of_test(_)

test "a record has to meet every condition" {
  study = study_of_orders()
  north = Condition { feature: "region", test: :equals("north") }
  not_gift = Condition { feature: "gift", test: :flag_is(false) }
  expect study.matching([north, not_gift]) == [3]
  expect study.matching([]) == [0, 1, 2, 3]
}

test "a feature that's refused changes nothing" {
  var study = study_of_orders()
  expect study.add_flag("amount", _ => true) fails :duplicate_feature("amount")
  expect study.add_number(
    "ratio",
    order => order.amount.map(x => (x - 10.0) / (x - 10.0)),
  ) fails :not_a_number("ratio", 1)
  expect study.matching([Condition { feature: "amount", test: :below(10.0) }]) == [0]
  expect study.matching([Condition { feature: "ratio", test: :is_missing }]) fails :unknown_feature(
    _
  )
}

test "each kind of feature offers its conditions" {
  expect study_of_orders().conditions().map(condition => condition.text()) == [
    "amount >= 10",
    "amount >= 20",
    "amount < 10",
    "amount < 20",
    "amount is missing",
    `region = ""`,
    `region = "north"`,
    "region is missing",
    "gift",
    "not gift",
    "gift is missing",
  ]
}

test "a caller can choose the cuts" {
  var study = Study.new(orders, order => order.has_failed)
  expect study.add_number("amount", _ => 1.0, cuts: :at([0.0 / 0.0])) fails :cut_is_not_a_number(
    "amount"
  )
  study.add_number("amount", _ => 1.0, cuts: :at([7.5]))
  expect study.conditions().map(condition => condition.text()) == ["amount >= 7.5", "amount < 7.5"]
}

test "records may borrow their text" {
  lines = "north ok\nsouth failed\nsouth failed".lines()
  var study = Study.new(lines, line => line.ends_with("failed"))
  study.add_category("region", line => line.words().first())
  expect study.search(min_size: 1).groups.map(group => group.description()) == [`region = "south"`]
}
