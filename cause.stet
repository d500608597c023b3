// Finds the next cause among the records that are left.

import ./best_cause
import ./condition { Condition }
import ./criteria { CauseCriteria }
import ./dataset { Dataset }
import ./score { Counts }
import ./search
import ./strength { Strength }

pub data Cause { conditions: List<Condition>, strength: F64 }

// Returns the group that a search would list first if there were only these records, unless it's
// too weak. Any other group within the limits would be no stronger.
pub fn next(dataset: Dataset, left: [Size], criteria: CauseCriteria) -> Cause? {
  proved require every record in left { record < dataset.hits.total }
  claim (result is not none) == best_cause.has_cause(dataset, left, criteria)
  claim if result is some(cause) {
    best_cause.is_next_cause(dataset, left, cause.conditions, criteria)
  }

  remainder = dataset.gather(left)
  found = search.run(remainder, criteria.group, top: 1)
  proof best_cause.first_is_next_cause(remainder, dataset, left, found.descriptions, criteria)
  conditions = try found.descriptions.first()
  proof best_cause.counts_are_kept(remainder, dataset, left, conditions)
  (group, overall) = (count(remainder, conditions), count(remainder, []))
  prove overall.hits == left.count(record => dataset.hits.picks(record))
  prove overall.hits + overall.misses == left.size
  strength = Strength.of(group, overall)
  prove strength.is_at_least(criteria.min_strength)
    == best_cause.is_strong(dataset, left, conditions, criteria.min_strength)
  if not strength.is_at_least(criteria.min_strength) { return none }
  Cause { conditions, strength: strength.to_float() }
}

fn count(dataset: Dataset, description: [Condition]) -> Counts {
  claim result.hits == dataset.count_fitting_hits(description)
  claim result.hits + result.misses == dataset.count_fitting(description)

  members = dataset.filter_found(description)
  hits = members.count_shared(dataset.hits)
  Counts { hits, misses: members.count() - hits }
}
