// The records that a description covers, in the form that a search counts fastest.

import ./column { Column }
import ./condition { Condition, Test }
import ./dataset { Dataset }
import ./members { Members, is_rare }
import ./score { Counts }
import ./selection { Selection }

// Hits and misses are numbered separately. Hits are usually few, so they can be counted cheaply,
// and that's often enough to rule a description out.
pub data Cover { hits: Members, misses: Members }

pub fn Cover.everything(overall: Counts) -> Cover {
  Cover {
    hits: :dense(Selection.of(overall.hits, _ => true)),
    misses: :dense(Selection.of(overall.misses, _ => true)),
  }
}

pub fn Cover.intersection(self, other: Cover) -> Cover {
  Cover { hits: @hits.intersection(other.hits), misses: @misses.intersection(other.misses) }
}

pub fn Cover.count_shared(self, other: Cover) -> Counts {
  Counts { hits: @hits.count_shared(other.hits), misses: @misses.count_shared(other.misses) }
}

// The conditions that enough records meet, in the dataset's order, and the cover of each.
pub data Index { overall: Counts, conditions: List<Condition>, covers: List<Cover> }

pub fn Index.of(dataset: Dataset, min_size: Size) -> Index {
  var hits = List<Size>(), misses = List<Size>()
  for record in 0..dataset.hits.total {
    if dataset.hits.has(record) { hits.push(record) } else { misses.push(record) }
  }

  var conditions = List<Condition>(), covers = List<Cover>()
  for feature, column in dataset.columns {
    of_hits = Side.of(column.gather(hits))
    of_misses = Side.of(column.gather(misses))
    for test in column.tests() {
      cover = Cover { hits: of_hits.passing(test), misses: of_misses.passing(test) }
      if cover.hits.count() + cover.misses.count() < min_size { continue }
      conditions.push(Condition { feature, test })
      covers.push(cover)
    }
  }

  Index { overall: Counts { hits: hits.size, misses: misses.size }, conditions, covers }
}

// A feature's values for just the hits, or just the misses. The records of all its rare categories
// are found in one pass, since there may be as many of those as there are records.
type Side { column: Column, rare: Map<Text, List<Size>> }

fn Side.of(take column: Column) -> Side {
  var rare = Map<Text, List<Size>>()
  if column is :categories(categories) {
    var records_of = List.filled(categories.names.size, List<Size>())
    for record, code in categories.codes {
      if code is some(at) { records_of[at].push(record) }
    }

    for at, records in take records_of {
      if is_rare(records.size, column.size()) { rare[categories.names[at]] = records }
    }
  }

  Side { column, rare }
}

fn Side.passing(self, test: Test) -> Members {
  if test is :equals(name) and @rare.get(name) is some(records) { return :sparse(records) }
  :dense(@column.select(test) else panic("a column takes its own tests"))
}
