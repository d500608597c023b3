// The records that a description covers, in the form that a search counts fastest.

import ./condition { Condition }
import ./dataset { Dataset }
import ./score { Counts }
import ./selection { Selection }

// Hits and misses are numbered separately. Hits are usually few, so they can be counted cheaply,
// and that's often enough to rule a description out.
pub data Cover { hits: Selection, misses: Selection }

pub fn Cover.everything(overall: Counts) -> Cover {
  Cover {
    hits: Selection.of(overall.hits, _ => true),
    misses: Selection.of(overall.misses, _ => true),
  }
}

pub fn Cover.intersection(self, other: Cover) -> Cover {
  Cover { hits: @hits.intersection(other.hits), misses: @misses.intersection(other.misses) }
}

pub fn Cover.count_shared(self, other: Cover) -> Counts {
  Counts { hits: @hits.count_shared(other.hits), misses: @misses.count_shared(other.misses) }
}

// The conditions that enough records meet, in the dataset's order, and the cover of each.
pub data Index { overall: Counts, conditions: List<Condition>, covers: List<Cover> }

pub fn Index.of(dataset: Dataset, min_size: Size) -> Index {
  var hits = List<Size>(), misses = List<Size>()
  for record in 0..dataset.hits.total {
    if dataset.hits.has(record) { hits.push(record) } else { misses.push(record) }
  }

  var conditions = List<Condition>(), covers = List<Cover>()
  for feature, column in dataset.columns {
    of_hits = column.gather(hits)
    of_misses = column.gather(misses)
    for test in column.tests() {
      cover = Cover {
        hits: of_hits.select(test) else panic("a column takes its own tests"),
        misses: of_misses.select(test) else panic("a column takes its own tests"),
      }

      if cover.hits.count() + cover.misses.count() < min_size { continue }
      conditions.push(Condition { feature, test })
      covers.push(cover)
    }
  }

  Index { overall: Counts { hits: hits.size, misses: misses.size }, conditions, covers }
}
