// Finds the kinds of records whose outcome differs most from the rest.

pub module

import ./best
import ./breakdown
import ./column { Categories }
import ./condition { flag_value, includes, is_named, number_value }
import ./criteria { CauseCriteria, Criteria }
import ./dataset { Dataset }
import ./rate_limits { no_limits }
import ./report
import ./score
import ./search
import ./selection { Selection }
import ./thresholds

pub type BandCount = thresholds.BandCount

pub type Condition = condition.Condition
pub type Test = condition.Test
pub type Cuts = thresholds.Cuts
pub type Direction = score.Direction
pub type RateLimits = rate_limits.RateLimits
pub type NotARate = rate_limits.NotARate
pub type Group = report.Group
pub type Report = report.Report
pub type Row = breakdown.Row
pub type Breakdown = breakdown.Breakdown
pub type Problem = dataset.Problem

// Some records, their outcomes and the features to test. It borrows the records.
pub type Study<Record> { records: [Record], dataset: Dataset }
  claim @dataset.hits.total == @records.size
  // Adding a feature puts it last, and changes neither the outcomes nor the other features.
  claim every method {
    identical(@records, old @records)
      and @dataset.extends(old @dataset)
      and @dataset.columns.size == old @dataset.columns.size + Int(succeeds)
  }

// A record for which is_hit returns true is called a hit.
pub fn Study.new(records: [Record], is_hit: fn(Record) -> Bool) -> Study<Record> {
  claim identical(result.records, records) and result.dataset.columns.is_empty()
  claim every at, record in records { result.dataset.hits.picks(at) == is_hit(record) }

  hits = Selection.of(records.size, record => is_hit(records[record]))
  Study { records, dataset: Dataset.new(hits) }
}

// Adds a feature that's compared with thresholds, such as an amount.
pub fn Study.add_number(edit self, name: Str, number_of: fn(Record) -> F64?, cuts: Cuts = :bands(8))
    fails Problem {
  claim fails
    == ((old @dataset).columns.has(name)
      or (any record in @records { number_of(record) is some(number) and number.is_nan() })
      or (cuts is :at(given) and any cut in given { cut.is_nan() }))

  claim if fails { identical(self, old self) }
  claim if succeeds {
    every at, record in @records {
      identical(@dataset.value(name, at), number_value(number_of(record)))
    }
  }

  claim if succeeds {
    @dataset.columns.get(name) is some(:numbers(_, chosen))
      and thresholds.obeys(chosen, cuts, @records.map(record => number_of(record)))
  }

  numbers = @records.map(record => number_of(record))

  // A NaN would meet no condition at all, so a broken calculation would hide its records.
  if numbers.find_where(value => value is some(number) and number.is_nan()) is some(record) {
    fail Problem.not_a_number(name, record)
  }

  if cuts is :at(given) and given.any(number => number.is_nan()) {
    fail Problem.cut_is_not_a_number(name)
  }

  @dataset.add(name, :numbers(numbers, thresholds.choose(cuts, numbers)))
}

// Adds a feature whose values are names, such as a region.
pub fn Study.add_category(edit self, name: Str, category_of: fn(Record) -> Text?) fails Problem {
  claim fails == (old @dataset).columns.has(name)
  claim if fails { identical(self, old self) }
  claim if succeeds {
    every at, record in @records { is_named(@dataset.value(name, at), category_of(record)) }
  }

  @dataset.add(name, :categories(Categories.of(@records, category_of)))
}

// Adds a feature that's true or false.
pub fn Study.add_flag(edit self, name: Str, flag_of: fn(Record) -> Bool?) fails Problem {
  claim fails == (old @dataset).columns.has(name)
  claim if fails { identical(self, old self) }
  claim if succeeds {
    every at, record in @records { @dataset.value(name, at) == flag_value(flag_of(record)) }
  }

  @dataset.add(name, :flags(@records.map(record => flag_of(record))))
}

// Returns the `top` best groups that have at least min_size records and a rate within the limits,
// and whose descriptions have at most max_conditions conditions. The time can grow exponentially
// with max_conditions.
pub fn Study.search(
  self,
  min_size: Size,
  top: Size = 10,
  max_conditions: Size = 3,
  direction: Direction = :higher,
  limits: RateLimits = no_limits,
) -> Report {
  // The groups are the ones that trying every description would give, best first.
  claim best.is_best_list(
    @dataset,
    result.groups.map(group => group.conditions),
    Criteria { min_size, max_conditions, direction, limits },
    top,
  )

  claim report.has_true_counts(result, @dataset)
  claim every group in result.groups { group.size >= min_size }
  claim every group in result.groups { report.beats_shorter(@dataset, group.conditions, direction) }

  // What a reader of the report mustn't be misled about, in terms of its own numbers.
  claim every group in result.groups { limits.lowest <= group.rate() <= limits.highest }
  claim every group in result.groups { report.differs_from_rest(group, result, direction) }
  claim every j in 0..result.groups.size {
    every i in 0..j { result.groups[i].conditions != result.groups[j].conditions }
  }

  // The report's own checks on the search never fail.
  claim report.reject never called

  criteria = Criteria { min_size, max_conditions, direction, limits }
  found = search.run(@dataset, criteria, top)
  proof best.groups_are_real(@dataset, found.descriptions, criteria, top)
  prove every description in found.descriptions {
    report.passes_checks(@dataset, description, min_size, direction)
  } by {
    report.qualifying_passes_checks(@dataset, description, criteria)
  }

  report.build(@dataset, found.descriptions, min_size, direction, found.scored)
}

// Lists separate causes, with each record in the first row whose description it fits. The known
// descriptions come first, and the last row is everything else. Each row between them is the best
// group within the limits among the records that were left, and takes about as long to find as a
// search does.
pub fn Study.breakdown(
  self,
  min_size: Size,
  max_causes: Size = 10,
  max_conditions: Size = 3,
  direction: Direction = :higher,
  min_strength: Size = 5,
  known: [List<Condition>] = [],
  limits: RateLimits = no_limits,
) -> Breakdown fails Problem {
  claim succeeds == every description in known { breakdown.can_be_known(@dataset, description) }
  claim if succeeds { breakdown.has_true_counts(result, @dataset) }
  claim if succeeds {
    breakdown.has_right_rows(result, @dataset, known, max_causes, CauseCriteria {
      group: Criteria { min_size, max_conditions, direction, limits },
      min_strength,
    })
  }

  // What a reader of the breakdown mustn't be misled about, in terms of its own numbers.
  claim if succeeds { breakdown.adds_up(result) }
  claim if succeeds {
    every row in result.rows {
      if row.strength is not none { row.size >= max(min_size, 1) }
    }
  }

  claim if succeeds {
    every row in result.rows {
      if row.strength is not none {
        row.rate() is some(rate) and limits.lowest <= rate <= limits.highest
      }
    }
  }

  group = Criteria { min_size, max_conditions, direction, limits }
  breakdown.build(@dataset, known, max_causes, CauseCriteria { group, min_strength })
}

// Returns the conditions that a search combines.
pub fn Study.conditions(self) -> List<Condition> {
  claim @dataset.offers_in_order(result)
  claim every condition: Condition {
    if @dataset.offers(condition) { includes(result, condition) }
  }

  @dataset.conditions()
}

// Returns the positions of the records that meet all the conditions, in ascending order.
pub fn Study.matching(self, conditions: [Condition]) -> List<Size> fails Problem {
  claim succeeds == every condition in conditions { @dataset.can_test(condition) }
  claim if succeeds {
    result == range_list(0, @records.size).filter(record => @dataset.fits(record, conditions))
  }

  kept = @dataset.filter(conditions)
  var positions = List<Size>()
  for record in 0..kept.total {
    if kept.has(record) { positions.push(record) }
  }

  positions
}
