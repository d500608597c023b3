// Compares searches by several categories, most of whose values are rare, with a tally of every
// description that some record fits.
import random
import subgroups { Direction, Study }
import ./helpers/queries { Query, limits_of, with_random_limits }

// Each feature is a category, whose values are one character each so that they sort as the numbers
// do.
data Sale { values: List<Int>, is_hit: Bool }

// A condition is a feature and a value.
type Choice = List<(Int, Int)>

data Tally { size: Int = 0, hits: Int = 0 }

fn letter(value: Int) -> Text { "{Char(u8('0' + value))}" }

fn parts_of(choice: Choice, most: Int) -> List<Choice> {
  var parts: List<Choice> = [[]]
  for condition in choice {
    parts.append(parts.filter(part => part.size < most).map(part => part + [condition]))
  }

  parts
}

fn model_list(sales: [Sale], query: Query, top: Int) -> List<(List<Text>, Int, Int)> {
  var tallies = Map<Choice, Tally>()
  for sale in sales {
    own = List.filled_by(sale.values.size, feature => (feature, sale.values[feature]))
    for choice in parts_of(own, query.max_conditions) {
      edit tally = tallies.get_or_insert(choice, Tally {})
      tally.size += 1
      tally.hits += Int(sale.is_hit)
    }
  }

  all_hits = sales.count(sale => sale.is_hit)
  var scores = Map<Choice, Int>()
  for choice, tally in tallies {
    excess = tally.hits * sales.size - tally.size * all_hits
    scores[choice] = match query.direction {
      :higher => excess
      :lower => -excess
      :either => excess.abs()
    }
  }

  var listed = scores.keys().filter(choice => {
    Tally { size, hits } = tallies[choice]
    not choice.is_empty()
      and size >= query.min_size
      and query.lowest * size <= 100 * hits <= query.highest * size
      and parts_of(choice, choice.size - 1).all(shorter => scores[shorter] < scores[choice])
  })

  listed.sort()
  listed.sort_by(choice => (-scores[choice], choice.size, tallies[choice].size))
  listed.first_items(top).map(choice => {
    names = choice.map(((feature, value)) => "f{feature}{letter(value)}")
    (names, tallies[choice].size, tallies[choice].hits)
  })
}

fn actual_list(sales: [Sale], query: Query, top: Int) -> List<(List<Text>, Int, Int)> {
  var study = Study.new(sales, sale => sale.is_hit)
  for feature in 0..sales[0].values.size {
    study.add_category("f{feature}", sale => letter(sale.values[feature]))
  }

  report =
    study.search(query.min_size, top, query.max_conditions, query.direction, limits_of(query))
  report.groups.map(group => {
    names = group.conditions.map(condition => {
      :equals(value) = condition.test else panic("every feature is a category")
      condition.feature + value
    })

    (names, Int(group.size), Int(group.hits))
  })
}

// A feature has two values or up to 70, and may go with the one before, so that rare values meet.
// One value of the first is mostly hits, and so can be rare among the misses alone.
fn random_sales(edit rng: random.Rng) -> List<Sale> {
  value_counts = List.filled_by(5, _ => [2, 2, 20, 45, 70][rng.below(5)])
  (rate, likeness) = (rng.float(), rng.float())
  List.filled_by([300, 1500][rng.below(2)], _ => {
    var values = List<Int>()
    for count in value_counts {
      is_alike = rng.chance(likeness) and count > 2
      values.push(
        ((if is_alike { values.last() else 0 } else { rng.below(count) }) + rng.below(2)) % count
      )
    }

    Sale { values, is_hit: rng.chance(if values[0] == 7 { 0.9 } else { rate }) }
  })
}

test "a search agrees with the tally where rare categories meet" {
  set_time_limit(120s)
  var lengths = Set<Int>()
  for seed in 0..90 {
    var rng = random.new(seed)
    sales = random_sales(edit rng)
    var query = Query {
      min_size: rng.below(6),
      max_conditions: rng.between(2, 4),
      direction: Direction.all[seed % 3],
    }

    if seed % 2 == 0 { query = with_random_limits(query, edit rng) }
    top = [1, 3, 10, 60, 200][seed % 5]
    listed = actual_list(sales, query, top)
    expect listed == model_list(sales, query, top)
    for (names, _, _) in listed { lengths.add(names.size) }
  }

  expect lengths == Set.of([1, 2, 3, 4])
}
