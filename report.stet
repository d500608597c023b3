// Turns descriptions into what the user is told. It takes nothing else from the search: it counts
// the records again, and checks each rule, so that its claims hold whatever the search does.

part printing/report, proofs/report, proofs/checks

import ./best
import ./condition { Condition, includes }
import ./criteria { Criteria }
import ./dataset { Dataset }
import ./score { Counts, Direction, Scoring, exact_score }
import ./selection { Selection }

pub data Group {
  conditions: List<Condition>,
  size: Size,
  hits: Size,
  // The size times the excess rate: how many more hits there are than the overall rate predicts.
  // It's negative if there are fewer.
  excess: F64,
  // How many records this group shares with each group of the report, itself included.
  shared: List<Size>,
}

// The share of the group's records that are hits.
pub fn Group.rate(self) -> F64 { F64(@hits) / F64(@size) }

pub data Report {
  // These two are the counts of all the records.
  size: Size,
  hits: Size,
  // The best group is first.
  groups: List<Group>,
  // How many descriptions the search had to score.
  scored: Size,
}

// Panics if a description breaks a rule, since only a bug in the search could propose one.
pub fn build(
  dataset: Dataset,
  descriptions: [List<Condition>],
  min_size: Size,
  direction: Direction,
  scored: Size,
) -> Report {
  claim result.groups.size == descriptions.size
  claim every at, group in result.groups { identical(group.conditions, descriptions[at]) }
  claim has_true_counts(result, dataset)
  claim every group in result.groups { group.size >= min_size }
  claim every group in result.groups { beats_shorter(dataset, group.conditions, direction) }
  claim if every description in descriptions {
    passes_checks(dataset, description, min_size, direction)
  } {
    reject never called
  }

  members = List.filled_by(descriptions.size, at => dataset.filter_found(descriptions[at]))
  var groups = List<Group>()
  for at, conditions in descriptions {
    invariant groups.size == at
    invariant every group in groups { is_counted_truly(group, dataset, descriptions) }

    group = measure(dataset, descriptions, members, at)
    if group.size < min_size { reject("a group is smaller than the minimum") }
    if not is_worth_its_length(dataset, conditions, direction) {
      reject("a description is no better than a shorter one")
    }

    groups.push(group)
  }

  Report { size: dataset.hits.total, hits: dataset.hits.count(), groups, scored }
}

fn reject(why: Str) -> never { panic("{why}") }

fn measure(
  dataset: Dataset,
  descriptions: [List<Condition>],
  members: [Selection],
  at: Size,
) -> Group {
  proved require members.size == descriptions.size and at < members.size
  proved require every other, selection in members {
    selects(selection, dataset, descriptions[other])
  }

  claim identical(result.conditions, descriptions[at])
  claim is_counted_truly(result, dataset, descriptions)

  own = members[at]
  proof counts_agree(dataset, own, descriptions[at])
  var shared = List<Size>()
  for other, selection in members {
    invariant shared.size == other

    shared.push(own.count_shared(selection))
  }

  Group {
    conditions: descriptions[at],
    size: own.count(),
    hits: own.count_shared(dataset.hits),
    excess: F64(score_of(dataset, own, :higher)) / F64(own.total),
    shared,
  }
}

fn score_of(dataset: Dataset, members: Selection, direction: Direction) -> i128 {
  require members.total == dataset.hits.total
  claim result == score_picking(dataset, members, direction)

  all_hits = dataset.hits.count()
  hits = members.count_shared(dataset.hits)
  overall = Counts { hits: all_hits, misses: members.total - all_hits }
  Scoring { overall, direction }.score(Counts { hits, misses: members.count() - hits })
}

fn is_worth_its_length(dataset: Dataset, description: [Condition], direction: Direction) -> Bool {
  claim result == beats_shorter(dataset, description, direction)

  parts = List.filled_by(description.size, at => dataset.filter_found(description[at..at + 1]))
  whole = (1 << description.size) - 1
  best = score_of_some(dataset, description, parts, whole, direction)
  for kept in 0..whole {
    if score_of_some(dataset, description, parts, kept, direction) >= best { return false }
  }

  true
}

// Scores the description that has only the conditions whose bits are set in `kept`.
fn score_of_some(
  dataset: Dataset,
  description: [Condition],
  parts: [Selection],
  kept: Int,
  direction: Direction,
) -> i128 {
  proved require parts.size == description.size
  proved require every at, part in parts { selects_one(part, dataset, description[at]) }
  claim result == score_keeping(dataset, description, kept, direction)

  var members = Selection.of(dataset.hits.total, _ => true)
  for at, part in parts {
    invariant members.total == dataset.hits.total
    invariant every record in 0..members.total {
      members.picks(record) == fits_keeping(dataset, record, description[..at], kept)
    }

    if ((kept >> at) & 1) == 1 { members = members.intersection(part) }
  }

  proof scores_agree(dataset, members, description, kept, direction)
  score_of(dataset, members, direction)
}

// The claims are written in these terms, which speak of one record at a time.

pub spec fn has_true_counts(report: Report, dataset: Dataset) -> Bool {
  report.size == dataset.hits.total
    and report.hits == range_list(0, report.size).count(record => dataset.hits.picks(record))
    and every group in report.groups {
      group.size == dataset.count_fitting(group.conditions)
        and group.hits == dataset.count_fitting_hits(group.conditions)
        and group.shared.size == report.groups.size
        and every at, other in report.groups {
          group.shared[at] == count_fitting_both(dataset, group.conditions, other.conditions)
        }
    }
}

spec fn count_fitting_both(dataset: Dataset, a: [Condition], b: [Condition]) -> Int {
  range_list(0, dataset.hits.total)
    .count(record => dataset.fits(record, a) and dataset.fits(record, b))
}

// Compares a group's rate with that of the records outside it, of which there have to be some.
pub spec fn differs_from_rest(group: Group, report: Report, direction: Direction) -> Bool {
  own = group.hits * (report.size - group.size)
  rest = (report.hits - group.hits) * group.size
  0 < group.size < report.size and match direction {
    :higher => own > rest
    :lower => own < rest
    :either => own != rest
  }
}

// Each bit of `kept` says whether one condition is kept, so the numbers below `whole` stand for all
// the shorter descriptions. One of them is the empty description, whose score is 0.
pub spec fn beats_shorter(
  dataset: Dataset,
  description: [Condition],
  direction: Direction,
) -> Bool {
  whole = (1 << description.size) - 1
  every kept in 0..whole {
    score_keeping(dataset, description, kept, direction)
      < score_keeping(dataset, description, whole, direction)
  }
}

spec fn score_keeping(
  dataset: Dataset,
  description: [Condition],
  kept: Int,
  direction: Direction,
) -> Int {
  records = range_list(0, dataset.hits.total)
  exact_score(
    records.count(record => fits_keeping(dataset, record, description, kept)),
    records.count(
      record => fits_keeping(dataset, record, description, kept) and dataset.hits.picks(record)
    ),
    records.size,
    records.count(record => dataset.hits.picks(record)),
    direction,
  )
}

spec fn fits_keeping(dataset: Dataset, record: Int, description: [Condition], kept: Int) -> Bool {
  every at, condition in description {
    if ((kept >> at) & 1) == 1 { dataset.meets(record, condition) }
  }
}
