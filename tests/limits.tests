// Searches and breakdowns with limits on the rate, whose answers were worked out by hand.
import subgroups { Breakdown, Condition, Direction, NotARate, Problem, RateLimits, Report, Study }
import ./helpers/answers { listed, summary }
import ./helpers/orders { Flags, Order, batch, by_flags, flagged_orders }

const parcels: List<Order<Char>> = batch('a', 4000, 1000)
  + batch('b', 1000, 400)
  + batch('c', 300, 210)
  + batch('d', 3700, 90)
  + batch('e', 1000, 0)

fn by_carrier(records: [Order<Char>]) -> Study<Order<Char>> {
  var study = Study.new(records, parcel => parcel.is_hit)
  study.add_category("carrier", parcel => "{parcel.kind}")
  study
}

test "a group outside the limits doesn't use up a place" {
  study = by_carrier(parcels)
  expect listed(study.search(20, top: 2)) == [`carrier = "a": 320.0`, `carrier = "b": 230.0`]
  expect study.search(20, top: 2, limits: RateLimits(lowest: 0.3)).text() == """
    10,000 records, 1,700 hits (17.0%)
    #  description    size  hits   rate  excess  overlap
    1  carrier = "b"  1000   400  40.0%   230.0  -
    2  carrier = "c"   300   210  70.0%   159.0  -
    """
}

test "exactly the lowest rate is enough" {
  study = by_carrier(parcels)
  expect listed(study.search(20, limits: RateLimits(lowest: 0.4)))
    == [`carrier = "b": 230.0`, `carrier = "c": 159.0`]
  expect listed(study.search(20, limits: RateLimits(lowest: 0.401))) == [`carrier = "c": 159.0`]
}

test "no group may be within the limits" {
  limits = each(RateLimits(lowest: 0.71), RateLimits(lowest: 0.5, highest: 0.3))
  expect by_carrier(parcels).search(20, direction: each(Direction.all), limits: limits).text()
    == "10,000 records, 1,700 hits (17.0%)\nNo group stands out."
}

test "a limit that isn't a rate is refused" {
  limit = each(-0.01, 1.01, F64.nan())
  expect RateLimits(lowest: limit) fails NotARate { .. }
  expect RateLimits(highest: limit) fails NotARate { .. }
}

test "the limits mean the same in every direction" {
  study = by_carrier(parcels)
  expect listed(study.search(20, direction: :lower, limits: RateLimits(highest: 0.0)))
    == [`carrier = "e": -170.0`]
  expect listed(study.search(20, direction: :either, limits: RateLimits(0.02, 0.25)))
    == [`carrier = "d": -539.0`, `carrier = "a": 320.0`]
}

// The first records are abroad, and each part starts with its hits.
fn search_abroad(size: Size, hits: Size, others: Size, other_hits: Size, lowest: F64) -> Report {
  records = List.filled_by(size + others, at => at)
  var study = Study.new(records, at => at < hits or size <= at < size + other_hits)
  study.add_flag("abroad", at => at < size)
  study.search(20, limits: RateLimits(lowest))
}

expect listed(search_abroad(100, 7, 900, 9, lowest: 0.07)) == ["abroad: 5.4"]

test "a limit goes by the group's own rate, and not by how it prints" {
  expect listed(search_abroad(10_000, 3, 90_000, 1, lowest: 0.0003)) == ["abroad: 2.6"]
  expect search_abroad(10_001, 3, 90_000, 1, lowest: 0.0003).groups.is_empty()
}

test "a group's own rate can be a limit, even if no decimal spells it" {
  records = batch('a', 300, each(100, 200)) + batch('b', 700, 7)
  report = by_carrier(records).search(20)
  rate = report.groups[0].rate()
  expect by_carrier(records).search(20, limits: RateLimits(rate, rate)).groups == report.groups
}

test "a part of a group that's outside the limits may be within them" {
  records = batch(Flags { is_weekend: true, is_prepaid: true }, 100, 60)
    + batch(Flags { is_weekend: true }, 300, 3)
    + batch(Flags { is_prepaid: true }, 300, 3)
    + batch(Flags {}, 300, 3)
  expect listed(by_flags(records).search(20, limits: RateLimits(lowest: 0.5)))
    == ["weekend and prepaid: 53.1"]
}

// Prepaid orders on weekends are at 75%, but score less than all those on weekends, at 55%.
test "a description still has to beat a shorter one that's outside the limits" {
  expect by_flags(flagged_orders).search(20, limits: RateLimits(lowest: 0.6)).groups.is_empty()
}

// A program that was written before there were limits may say that its search can't fail.
fn plain_search(study: Study<Order<Flags>>) -> Report fails nothing {
  study.search(20, 10, 3, :higher)
}

expect plain_search(by_flags(flagged_orders))
  == by_flags(flagged_orders).search(20, limits: RateLimits(0.0, 1.0))

fn plain_breakdown(study: Study<Order<Flags>>) -> Breakdown fails Problem {
  study.breakdown(20, 10, 3, :higher, 5, [])
}

expect plain_breakdown(by_flags(flagged_orders))
  == by_flags(flagged_orders).breakdown(20, limits: RateLimits(0.0, 1.0))

test "a group outside the limits takes nothing, and isn't a cause that's left" {
  limits = RateLimits(lowest: 0.3)
  expect by_carrier(parcels).breakdown(20, max_causes: each(2, 10), limits: limits).text() == """
    10,000 records, 1,700 hits (17.0%)
    #  description      fits  size  hits   rate  extra  strength
    1  carrier = "b"    1000  1000   400  40.0%  274.7      12.2
    2  carrier = "c"     300   300   210  70.0%  172.4      10.0
    -  everything else     -  8700  1090  12.5%      -         -
    Nothing else stands out.
    """
}

test "a cause within the limits may be left" {
  expect by_carrier(parcels).breakdown(20, max_causes: 1, limits: RateLimits(lowest: 0.3)).text()
    == """
      10,000 records, 1,700 hits (17.0%)
      #  description      fits  size  hits   rate  extra  strength
      1  carrier = "b"    1000  1000   400  40.0%  255.6      12.2
      -  everything else     -  9000  1300  14.4%      -         -
      More causes are left.
      """
}

test "known descriptions and the last row are listed whatever their rate" {
  known: List<List<Condition>> = [[Condition { feature: "carrier", test: :equals("a") }]]
  expect by_carrier(parcels).breakdown(20, known: known, limits: RateLimits(lowest: 0.5)).text()
    == """
      10,000 records, 1,700 hits (17.0%)
      #  description      fits  size  hits   rate  extra  strength
      1  carrier = "a"    4000  4000  1000  25.0%  656.1     known
      2  carrier = "c"     300   300   210  70.0%  184.2      14.1
      -  everything else     -  5700   490   8.6%      -         -
      Nothing else stands out.
      """
}

// Half of all the prepaid orders are hits, but only 40% of those that are left.
test "a cause's rate is that of the records that it would take" {
  expect by_flags(flagged_orders).breakdown(20, limits: RateLimits(lowest: 0.45)).text() == """
    1,000 records, 164 hits (16.4%)
    #  description      fits  size  hits   rate  extra  strength
    1  weekend           200   200   110  55.0%   96.5      13.2
    -  everything else     -   800    54   6.8%      -         -
    Nothing else stands out.
    """
  expect by_flags(flagged_orders).breakdown(20, limits: RateLimits(lowest: 0.4)).text() == """
    1,000 records, 164 hits (16.4%)
    #  description      fits  size  hits   rate  extra  strength
    1  weekend           200   200   110  55.0%  106.0      13.2
    2  prepaid           140   100    40  40.0%   38.0       9.4
    -  everything else     -   700    14   2.0%      -         -
    Nothing else stands out.
    """
}

data Sale { week: Int, app: Text }

// Each week has 12,250 orders on app 4.9, of which 2% fail, and 250 on app 5.0.
fn weekly_sales(failures_on_new_app: [Int]) -> List<Order<Sale>> {
  var sales = List<Order<Sale>>()
  for at, failures in failures_on_new_app {
    sales.append(batch(Sale { week: at + 1, app: "5.0" }, 250, failures))
    sales.append(batch(Sale { week: at + 1, app: "4.9" }, 12_250, 245))
  }

  sales
}

fn by_app_and_week(sales: [Order<Sale>]) -> Study<Order<Sale>> {
  var study = Study.new(sales, sale => sale.is_hit)
  study.add_category("app", sale => sale.kind.app)
  study.add_number("week", sale => F64(sale.kind.week))
  study
}

// App 5.0 broke in week 7, and was a little unlucky from week 4.
test "a lowest rate finds the week in which an app broke" {
  sales = weekly_sales([2, 2, 2, 7, 7, 6, 75, 75])
  study = by_app_and_week(sales)
  diluted = study.breakdown(20).rows[0]
  expect diluted.description() == `app = "5.0" and week >= 4` and diluted.rate() == 0.136

  sharp = study.breakdown(20, limits: RateLimits(lowest: 0.25)).rows[0]
  expect sharp.description() == `app = "5.0" and week >= 7` and sharp.rate() == 0.3
}

// The last two weeks of app 5.0 are at 30%, but score less than all its weeks, at 9.35%.
test "a lowest rate hides that week if the app as a whole scores better" {
  sales = weekly_sales([7, 6, 6, 6, 6, 6, 75, 75])
  study = by_app_and_week(sales)
  expect summary(study.breakdown(20))
    == [`app = "5.0": 2000 187 147.0 6.3`, "everything else: 98000 1960 - -"]

  limited = study.breakdown(20, limits: RateLimits(lowest: 0.25))
  expect summary(limited) == ["everything else: 100000 2147 - -"]
  expect limited.text().ends_with("\nNothing else stands out.")
}
