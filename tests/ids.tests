// Searches by features that have very many categories, such as a customer's id.
import random
import subgroups { Direction, Report, Study }

data Order { customer: Int, is_late: Bool }

test "one customer isn't combined with another" {
  var rng = random.new(1)
  orders = List.filled_by(40_000, at => Order { customer: at % 2000, is_late: rng.chance(0.5) })
  var study = Study.new(orders, order => order.is_late)
  study.add_category("customer", order => "{order.customer}")
  report = study.search(min_size: 5, direction: :lower)
  expect report.groups == study.search(min_size: 5, max_conditions: 1, direction: :lower).groups
  expect report.scored <= 2000
}

// Customers and products have eight orders each, and a pair of them has four or none. Half of each
// pair's orders are late, except that one pair has three and its neighbors have one.
test "a pair of ids is found if it has just enough records" {
  late_counts = Map.of_pairs([(499, 1), (500, 3), (501, 1)])
  orders = List.filled_by(8000, at => at)
  var study = Study.new(orders, order => order % 4 < (late_counts.get(order / 4) else 2))
  study.add_category("customer", order => "{order / 8}")
  study.add_category("product", order => "{(order + 4) / 8}")
  best = study.search(min_size: each(0, 4), top: 1).groups[0]
  expect best.description() == `customer = "250" and product = "250"`
  expect best.size == 4 and best.hits == 3
}

type IdFeatureCount = Int where 1 <= it <= 3

// A record fits one description for each choice of features, so no more descriptions than that have
// any records. The pairs of ids are far more.
test "the work grows with the records, and not with the pairs of ids" (
  seed: u32,
  id_features: IdFeatureCount,
  has_flag: Bool,
  direction: Direction,
) {
  set_time_limit(120s)
  var rng = random.new(seed)
  rate = 0.3 + 0.4 * rng.float()
  outcomes = List.filled_by(30_000, _ => rng.chance(rate))
  var study = Study.new(outcomes, is_hit => is_hit)
  for feature in 0..id_features {
    id_count = rng.between(1500, 3000)
    study.add_category("id{feature}", _ => "{rng.below(id_count)}")
  }

  if has_flag { study.add_flag("flag", _ => rng.chance(0.5)) }
  report = study.search(min_size: rng.below(6), top: rng.between(10, 60), direction: direction)
  expect report.scored <= outcomes.size << (id_features + Int(has_flag))
}

data Sale { customer: Int, product: Int, is_late: Bool }

fn search_sales(sales: [Sale], direction: Direction) -> Report {
  var study = Study.new(sales, sale => sale.is_late)
  study.add_category("customer", sale => "{sale.customer}")
  study.add_category("product", sale => "{sale.product}")
  study.search(min_size: 2, top: 100, direction: direction)
}

test "the order of the records doesn't matter among ids" {
  direction = each(Direction.all)
  var rng = random.new(1)
  var sales = List.filled_by(6000, _ => {
    customer = rng.below(600)
    Sale { customer, product: customer + rng.below(2), is_late: rng.chance(0.5) }
  })

  before = search_sales(sales, direction)
  expect before.groups.any(group => group.conditions.size == 2)
  rng.shuffle(edit sales)
  expect search_sales(sales, direction) == before
}
