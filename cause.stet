// Finds the next cause among the records that are left.

import ./condition { Condition }
import ./dataset { Dataset }
import ./score { Counts, Direction }
import ./search { Options }
import ./strength { Strength }

// What a description has to meet to be a cause.
pub data Criteria { min_size: Size, max_conditions: Size, direction: Direction, min_strength: Size }

pub data Cause { conditions: List<Condition>, strength: F64 }

// Returns the group that a search would list first if there were only these records, unless it's
// too weak. Any other group would be no stronger.
pub fn next(dataset: Dataset, left: [Size], criteria: Criteria) -> Cause? {
  remainder = dataset.gather(left)
  options = Options {
    min_size: criteria.min_size,
    top: 1,
    max_conditions: criteria.max_conditions,
    direction: criteria.direction,
  }

  found = search.run(remainder, options)
  conditions = try found.descriptions.first()
  strength = Strength.of(count(remainder, conditions), count(remainder, []))
  if not strength.is_at_least(criteria.min_strength) { return none }
  Cause { conditions, strength: strength.to_float() }
}

fn count(dataset: Dataset, description: [Condition]) -> Counts {
  members = dataset.filter(description)
  hits = members.count_shared(dataset.hits)
  Counts { hits, misses: members.count() - hits }
}
