// Descriptions with equal scores, whose order was worked out by hand.
import subgroups { Condition, Direction, Study }
import ./helpers/answers { listed }
import ./helpers/orders { Order, batch, flag }

test "a store that fails isn't lost inside the larger side of a flag" {
  var orders = List<Order<(Int, Bool)>>()
  for store in 1..=10 {
    orders.append(batch((store, false), 100, 50))
    orders.append(batch((store, true), 900, if store == 1 { 270 } else { 18 }))
  }

  var study = Study.new(orders, order => order.is_hit)
  study.add_flag("verified", order => order.kind.1)
  study.add_category("store", order => "{order.kind.0}")
  expect study.breakdown(20, direction: :either).text() == """
    10,000 records, 932 hits (9.3%)
    #  description      fits  size  hits   rate  extra  strength
    1  not verified     1000  1000   500  50.0%  480.0      28.0
    2  store = "1"      1000   900   270  30.0%  252.0      22.4
    -  everything else     -  8100   162   2.0%      -         -
    Nothing else stands out.
    """
  expect listed(study.search(20, direction: :either)).first_items(3)
    == ["not verified: 406.8", "verified: -406.8", `store = "1": 226.8`]
  expect listed(study.search(20, top: 1, direction: :either)) == ["not verified: 406.8"]
}

test "where the lowest amounts fail, they're the cause" {
  orders = [1, 2, 3, 4, 5, 6, 7, 8].flat_map(
    amount => batch(amount, 1000, if amount == 1 { 400 } else { 20 })
  )
  var study = Study.new(orders, order => order.is_hit)
  study.add_number("amount", order => F64(order.kind))
  expect study.breakdown(20, direction: :either).text() == """
    8,000 records, 540 hits (6.8%)
    #  description      fits  size  hits   rate  extra  strength
    1  amount < 2       1000  1000   400  40.0%  380.0      29.6
    -  everything else     -  7000   140   2.0%      -         -
    Nothing else stands out.
    """
}

test "the smaller group wins a tie in one direction too" {
  orders = batch('a', 200, 40) + batch('b', 100, 30) + batch('c', 700, 30)
  direction = each(Direction.higher, Direction.lower)
  var study = Study.new(orders, order => order.is_hit == (direction is :higher))
  study.add_category("carrier", order => "{order.kind}")
  excess = if direction is :higher { "20.0" } else { "-20.0" }
  expect listed(study.search(20, direction: direction))
    == ["carrier = \"b\": {excess}", "carrier = \"a\": {excess}"]
}

test "where sizes are equal too, the order of the conditions decides" {
  orders = batch(true, 500, 10) + batch(false, 500, 200)
  var study = Study.new(orders, order => order.is_hit)
  study.add_flag("weekend", order => order.kind)
  expect listed(study.search(20, direction: :either)) == ["weekend: -95.0", "not weekend: 95.0"]
}

test "a breakdown's tie goes by the records that a cause would take" {
  orders =
    batch((true, false), 600, 30) + batch((false, true), 300, 6) + batch((false, false), 100, 60)
  var study = Study.new(orders, order => order.is_hit)
  study.add_flag("old", order => order.kind.0)
  study.add_flag("web", order => order.kind.1)
  known: List<List<Condition>> = [[flag("old")]]
  expect study.breakdown(20, direction: :either, known: known).text() == """
    1,000 records, 96 hits (9.6%)
    #  description      fits  size  hits   rate  extra  strength
    1  old               600   600    30   5.0%   18.0     known
    2  not web           700   100    60  60.0%   58.0      11.7
    -  everything else     -   300     6   2.0%      -         -
    Nothing else stands out.
    """
}

test "flags that are set on the same records are all listed, and overlap the first" {
  orders = batch(true, 200, 90) + batch(false, 800, 10)
  var study = Study.new(orders, order => order.is_hit)
  for name in ["a", "b", "c"] { study.add_flag(name, order => order.kind) }
  expect study.search(20).text() == """
    1,000 records, 100 hits (10.0%)
    #  description  size  hits   rate  excess  overlap
    1  a             200    90  45.0%    70.0  -
    2  b             200    90  45.0%    70.0  200 in #1
    3  c             200    90  45.0%    70.0  200 in #1
    """
}
