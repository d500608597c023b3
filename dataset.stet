// The records' outcomes and features, and what it means to filter them by a description.

import ./column { Column }
import ./condition { Condition, Value, accepts, comes_before, includes }
import ./printing/names { feature_in_message }
import ./selection { Selection }

pub type Problem =
  | duplicate_feature(Text)
  | not_a_number(feature: Text, record: Size)
  | cut_is_not_a_number(Text)
  | unknown_feature(Text)
  | wrong_kind_of_test(Condition)
  | empty_description(position: Size)

pub Problem is Shown {
  fn text(self) -> Text {
    match self {
      :duplicate_feature(name) => "there's already a feature named {feature_in_message(name)}"
      :not_a_number(name, record) =>
        "{feature_in_message(name)} is NaN in record {record}; give none for a missing value"
      :cut_is_not_a_number(name) => "a cut for {feature_in_message(name)} is NaN"
      :unknown_feature(name) => "there's no feature named {feature_in_message(name)}"
      :wrong_kind_of_test(condition) => "{condition} is a test for another kind of feature"
      :empty_description(position) => "the known description at {position} has no conditions"
    }
  }
}

// `hits` picks the records that have the outcome.
pub type Dataset { pub readonly hits: Selection, pub readonly columns: Map<Text, Column> }
  claim every _, column in @columns { column.size() == @hits.total and column.has_ascending_cuts() }

pub fn Dataset.new(take hits: Selection) -> Dataset { Dataset { hits, columns: Map() } }

pub fn Dataset.add(edit self, name: Str, take column: Column) {
  require column.size() == @hits.total
  proved require column.has_ascending_cuts()
  claim fails == (old @columns).has(name)
  claim if fails { identical(self, old self) }
  claim if succeeds {
    @columns.get(name) is some(added) and identical(added, column)
  }

  claim @extends(old self) and @columns.size == old @columns.size + Int(succeeds)

  if @columns.has(name) { fail Problem.duplicate_feature(name) }
  @columns[name] = column
}

// Returns a dataset of just these records. Its features keep their order, cuts and categories.
pub fn Dataset.gather(self, records: [Size]) -> Dataset {
  proved require every record in records { record < @hits.total }
  claim result.is_gathered_from(self, records)

  var columns = Map<Text, Column>()
  for name, column in @columns {
    invariant columns.size == @columns.size - _rest.size()
    invariant every at, entry in columns.entry_list() {
      entry.key == @columns.entry_list()[at].key
        and entry.value.is_gathered_from(@columns.entry_list()[at].value, records)
    }

    columns[name] = column.gather(records)
  }

  Dataset { hits: Selection.of(records.size, at => @hits.has(records[at])), columns }
}

pub spec fn Dataset.is_gathered_from(self, whole: Dataset, records: [Int]) -> Bool {
  @hits.total == records.size
    and (every at, record in records { @hits.picks(at) == whole.hits.picks(record) })
    and (every condition: Condition {
      (if @offers(condition) { whole.offers(condition) }) and every at, record in records {
        @meets(at, condition) == whole.meets(record, condition)
          and if whole.offers(condition) and whole.meets(record, condition) { @offers(condition) }
      }
    })
    and every feature: Text { @place_of(feature) == whole.place_of(feature) }
}

pub spec fn Dataset.extends(self, earlier: Dataset) -> Bool {
  identical(@hits, earlier.hits) and every name, column in earlier.columns {
    @columns.get(name) is some(kept)
      and identical(kept, column)
      and @place_of(name) == earlier.place_of(name)
  }
}

pub spec fn Dataset.offers(self, condition: Condition) -> Bool {
  @columns.get(condition.feature) is some(column) and column.offers(condition.test)
}

// Features are in the order in which they were added.
pub spec fn Dataset.comes_before(self, a: Condition, b: Condition) -> Bool {
  if a.feature == b.feature {
    comes_before(a.test, b.test)
  } else {
    @place_of(a.feature) < @place_of(b.feature)
  }
}

pub spec fn Dataset.place_of(self, feature: Str) -> Int {
  @columns.entry_list().find_where(entry => entry.key == feature) else @columns.size
}

// Says whether these conditions are all offered, and are in order with none repeated.
pub spec fn Dataset.offers_in_order(self, conditions: [Condition]) -> Bool {
  every j in 0..conditions.size {
    @offers(conditions[j]) and every i in 0..j { @comes_before(conditions[i], conditions[j]) }
  }
}

pub fn Dataset.conditions(self) -> List<Condition> {
  claim @offers_in_order(result)
  claim every condition: Condition {
    if @offers(condition) { includes(result, condition) }
  }

  var conditions = List<Condition>()
  for feature, column in @columns {
    invariant every condition in conditions {
      @place_of(condition.feature) < @columns.size - _rest.size()
    }

    invariant every condition: Condition {
      if @offers(condition) and not _rest.has(condition.feature) { includes(conditions, condition) }
    }

    conditions.append(column.tests().map(test => Condition { feature, test }))
  }

  conditions
}

pub spec fn Dataset.value(self, feature: Str, record: Int) -> Value {
  if @columns.get(feature) is some(column) { column.value(record) } else { :missing }
}

pub spec fn Dataset.can_test(self, condition: Condition) -> Bool {
  @columns.get(condition.feature) is some(column) and column.can_test(condition.test)
}

pub spec fn Dataset.meets(self, record: Int, condition: Condition) -> Bool {
  @columns.get(condition.feature) is some(column) and accepts(condition.test, column.value(record))
}

pub spec fn Dataset.fits(self, record: Int, description: [Condition]) -> Bool {
  every condition in description { @meets(record, condition) }
}

pub spec fn Dataset.count_fitting(self, description: [Condition]) -> Int {
  range_list(0, @hits.total).count(record => @fits(record, description))
}

pub spec fn Dataset.count_fitting_hits(self, description: [Condition]) -> Int {
  range_list(0, @hits.total).count(record => @fits(record, description) and @hits.picks(record))
}

fn Dataset.select(self, condition: Condition) -> Selection {
  claim succeeds == @can_test(condition)
  claim if succeeds {
    result.total == @hits.total
      and every record in 0..@hits.total { result.picks(record) == @meets(record, condition) }
  }

  column = @columns.get(condition.feature) else fail Problem.unknown_feature(condition.feature)
  column.select(condition.test) else fail Problem.wrong_kind_of_test(condition)
}

// Returns the records that meet all the conditions.
pub fn Dataset.filter(self, description: [Condition]) -> Selection {
  claim succeeds == every condition in description { @can_test(condition) }
  claim if succeeds {
    result.total == @hits.total
      and every record in 0..@hits.total { result.picks(record) == @fits(record, description) }
  }

  first = description.first() else return Selection.of(@hits.total, _ => true)
  var kept = @select(first)
  for at in 1..description.size { kept = kept.intersection(@select(description[at])) }

  kept
}

// Filters by a description that a search found, which only a bug could get refused.
pub fn Dataset.filter_found(self, description: [Condition]) -> Selection {
  claim result.total == @hits.total
  claim every record in 0..@hits.total { result.picks(record) == @fits(record, description) }

  @filter(description) catch _ { panic("the search only uses the dataset's conditions") }
}
