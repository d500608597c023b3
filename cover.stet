// The records that a description covers, in the form that a search counts fastest.

part proofs/cover

import ./column { Column }
import ./condition { Condition, Test, accepts, includes }
import ./dataset { Dataset }
import ./members { Members, is_ascending }
import ./score { Counts }
import ./selection { Selection }

// Hits and misses are numbered separately. Hits are usually few, so they can be counted cheaply,
// and that's often enough to rule a description out.
pub data Cover { hits: Members, misses: Members }

pub spec fn Cover.is_out_of(self, overall: Counts) -> Bool {
  @hits.is_out_of(overall.hits) and @misses.is_out_of(overall.misses)
}

pub fn Cover.everything(overall: Counts) -> Cover {
  Cover {
    hits: :dense(Selection.of(overall.hits, _ => true)),
    misses: :dense(Selection.of(overall.misses, _ => true)),
  }
}

pub fn Cover.intersection(self, other: Cover) -> Cover {
  Cover { hits: @hits.intersection(other.hits), misses: @misses.intersection(other.misses) }
}

pub fn Cover.count_shared(self, other: Cover) -> Counts {
  Counts { hits: @hits.count_shared(other.hits), misses: @misses.count_shared(other.misses) }
}

// A group's hits and misses, each listed by its number.
pub data RecordLists { hits: [Size], misses: [Size] }

pub spec fn RecordLists.are_out_of(self, overall: Counts) -> Bool {
  (every hit in @hits { hit < overall.hits }) and every miss in @misses { miss < overall.misses }
}

// Returns the records of a sparse cover.
pub fn Cover.lists(self) -> RecordLists? {
  :sparse(hits) = @hits else return none
  :sparse(misses) = @misses else return none
  RecordLists { hits, misses }
}

pub fn Cover.is_sparse(self) -> Bool { @hits is :sparse(_) and @misses is :sparse(_) }

// The conditions that enough records meet, in the dataset's order, and the cover of each.
pub data Index { overall: Counts, conditions: List<Condition>, covers: List<Cover> }

// Says whether each cover has exactly the records that meet its condition.
pub spec fn Index.is_true_to(self, dataset: Dataset) -> Bool {
  @overall.hits == records_with(dataset, true).size
    and @overall.misses == records_with(dataset, false).size
    and @covers.size == @conditions.size
    and every at, cover in @covers { stands_for(cover, dataset, @conditions[at]) }
}

pub fn Index.of(dataset: Dataset, min_size: Size) -> Index {
  claim result.is_true_to(dataset)
  claim dataset.offers_in_order(result.conditions)
  claim every condition: Condition {
    if is_worth_trying(condition, dataset, min_size) { includes(result.conditions, condition) }
  }

  var hits = List<Size>(), misses = List<Size>()
  for record in 0..dataset.hits.total {
    invariant hits == range_list(0, record).filter(done => dataset.hits.picks(done) == true)
    invariant misses == range_list(0, record).filter(done => dataset.hits.picks(done) == false)

    if dataset.hits.has(record) { hits.push(record) } else { misses.push(record) }
  }

  var conditions = List<Condition>(), covers = List<Cover>()
  prove hits == records_with(dataset, true), misses == records_with(dataset, false)
  for feature, column in dataset.columns {
    invariant covers.size == conditions.size
    invariant every at, cover in covers { stands_for(cover, dataset, conditions[at]) }
    invariant dataset.offers_in_order(conditions)
    invariant every condition in conditions {
      dataset.place_of(condition.feature) < dataset.columns.size - _rest.size()
    }

    invariant every condition: Condition {
      if is_worth_trying(condition, dataset, min_size) and not _rest.has(condition.feature) {
        includes(conditions, condition)
      }
    }

    of_hits = Side.of(column.gather(hits))
    of_misses = Side.of(column.gather(misses))
    tests = column.tests()
    spec earlier = conditions
    for done, test in tests {
      invariant covers.size == conditions.size
      invariant every at, cover in covers { stands_for(cover, dataset, conditions[at]) }
      invariant dataset.offers_in_order(conditions)
      invariant every condition in conditions {
        dataset.place_of(condition.feature) <= dataset.place_of(feature)
          and every later in tests[done..] {
            dataset.comes_before(condition, Condition { feature, test: later })
          }
      }

      invariant earlier.size <= conditions.size and identical(earlier, conditions[..earlier.size])
      invariant every tried in tests[..done] {
        if is_worth_trying(Condition { feature, test: tried }, dataset, min_size) {
          includes(conditions, Condition { feature, test: tried })
        }
      }

      cover = cover_of(test, of_hits, of_misses)
      proof cover_counts_its_records(cover, dataset, Condition { feature, test })
      if cover.hits.count() + cover.misses.count() < min_size { continue }
      conditions.push(Condition { feature, test })
      covers.push(cover)
    }
  }

  Index { overall: Counts { hits: hits.size, misses: misses.size }, conditions, covers }
}

// Below about this share of the records, it's faster to search a group by itself than to count all
// the bits for each of its parts.
fn is_rare(count: Size, total: Size) -> Bool { count <= total / 32 }

// Only a category's rare value gets a sparse cover. With bits alone, a feature such as a customer's
// id would take time and memory for every pair of a customer and a record. The hits and the misses
// always have the same form, since a search goes by that to choose how to follow a branch.
fn cover_of(test: Test, of_hits: Side, of_misses: Side) -> Cover {
  claim of_hits.is_picked_by(result.hits, test) and of_misses.is_picked_by(result.misses, test)

  if test is :equals(name)
      and of_hits.lists.get(name) is some(hits)
      and of_misses.lists.get(name) is some(misses)
      and is_rare(hits.size + misses.size, of_hits.column.size() + of_misses.column.size()) {
    return Cover { hits: :sparse(hits), misses: :sparse(misses) }
  }

  Cover { hits: of_hits.passing(test), misses: of_misses.passing(test) }
}

// A feature's values for just the hits, or just the misses. The records of all its categories are
// found in one pass, since there may be as many of those as there are records.
type Side { column: Column, lists: Map<Text, List<Size>> }
  claim every name, records in @lists { lists_category(records, @column, name) }

fn Side.of(take column: Column) -> Side {
  claim identical(result.column, column)

  var lists = Map<Text, List<Size>>()
  if column is :categories(categories) {
    var records_of = List.filled(categories.names.size, List<Size>())
    for record, code in categories.codes {
      invariant every at, records in records_of {
        lists_code(records, categories.codes[..record], at)
      }

      if code is some(at) { records_of[at].push(record) }
    }

    for at, records in take records_of { lists[categories.names[at]] = records }
  }

  Side { column, lists }
}

spec fn Side.is_picked_by(self, members: Members, test: Test) -> Bool {
  members.is_out_of(@column.size()) and every record in 0..@column.size() {
    members.has(record) == accepts(test, @column.value(record))
  }
}

fn Side.passing(self, test: Test) -> Members {
  claim @is_picked_by(result, test)

  :dense(@column.select(test) else panic("a column takes its own tests"))
}
