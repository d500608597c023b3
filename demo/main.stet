// A shop's orders have started to fail more often, and this finds out which ones.
import random
import subgroups { Study }

data Order { amount: Int, is_weekend: Bool, region: Text, card: Text?, has_failed: Bool }

// Makes up some orders, with two faults for the search to find.
fn sample_orders() -> List<Order> {
  var rng = random.new(7)
  List.filled_by(20_000, _ => {
    amount = 5 + rng.below(20) * rng.below(20)
    is_weekend = rng.below(7) >= 5
    region = ["north", "south", "east", "west"][rng.below(4)]
    card: Text? = if rng.chance(0.1) { none } else { ["credit", "debit", "prepaid"][rng.below(3)] }
    risk = if amount >= 150 and is_weekend {
      0.45
    } else if region == "west" and card == "prepaid" {
      0.3
    } else {
      0.03
    }

    Order { amount, is_weekend, region, card, has_failed: rng.chance(risk) }
  })
}

fn main() {
  orders = sample_orders()
  var study = Study.new(orders, order => order.has_failed)
  study.add_number("amount", order => F64(order.amount), cuts: :at([50.0, 150.0, 250.0]))
  study.add_flag("weekend", order => order.is_weekend)
  study.add_category("region", order => order.region)
  study.add_category("card", order => order.card)

  report = study.search(min_size: 100, top: 6)
  Console.print("{report}")

  if report.groups.first() is some(best) {
    positions = study.matching(best.conditions)
    Console.print(
      "\nOrders to look at first: {positions.filter(at => orders[at].has_failed).first_items(5)}"
    )
  }
}
