// Searches by features that have very many categories, such as a customer's id.
import random
import subgroups { Study }

data Order { customer: Int, is_late: Bool }

test "one customer isn't combined with another" {
  var rng = random.new(1)
  orders = List.filled_by(40_000, at => Order { customer: at % 2000, is_late: rng.chance(0.5) })
  var study = Study.new(orders, order => order.is_late)
  study.add_category("customer", order => "{order.customer}")
  report = study.search(min_size: 5, direction: :lower)
  expect report.groups == study.search(min_size: 5, max_conditions: 1, direction: :lower).groups
  expect report.scored <= 2000
}
