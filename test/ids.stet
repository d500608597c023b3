// Times searches by two kinds of id. A report's `scored` leaves out the descriptions that were
// dropped half counted, so only a clock sees all the work.
import random
import subgroups { Direction, Study }

data Order { customer: Int, product: Int, is_late: Bool }

fn time_of(study: Study<Order>, max_conditions: Size, direction: Direction) -> Duration {
  start = Clock.monotonic()
  _ = study.search(min_size: 10, max_conditions: max_conditions, direction: direction)
  Clock.monotonic() - start
}

fn main() {
  var rng = random.new(1)
  orders = List.filled_by(300_000, _ => {
    Order { customer: rng.below(6000), product: rng.below(6000), is_late: rng.chance(0.5) }
  })

  var study = Study.new(orders, order => order.is_late)
  study.add_category("customer", order => "{order.customer}")
  study.add_category("product", order => "{order.product}")
  for direction in Direction.all {
    (alone, combined) = (time_of(study, 1, direction), time_of(study, 3, direction))
    Console.print("{direction}: {alone} for single ids, and {combined} with their combinations")
    if combined > alone * 50 + 1s { panic("combining ids takes too long") }
  }
}
