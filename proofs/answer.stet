// Why the best descriptions in the index's terms are the best in the dataset's.

part of search

spec fn Search.is_over(self, index: Index, dataset: Dataset) -> Bool {
  identical(@covers, index.covers)
    and @scoring.overall == index.overall
    and index.is_true_to(dataset)
    and dataset.offers_in_order(index.conditions)
    and every condition: Condition {
      if is_worth_trying(condition, dataset, @criteria.min_size) {
        includes(index.conditions, condition)
      }
    }
}

// Says whether some positions in the index are those of a description's conditions.
spec fn spells(index: Index, positions: [Int], description: [Condition]) -> Bool {
  positions.size == description.size and every at, position in positions {
    0 <= position < index.conditions.size and identical(index.conditions[position], description[at])
  }
}

spec fn positions_of(index: Index, description: [Condition]) -> [Int] {
  claim if every condition in description { includes(index.conditions, condition) } {
    spells(index, result, description)
  }

  description.map(
    wanted => index.conditions.find_where(condition => identical(condition, wanted)) else 0
  )
}

spec fn conditions_at(index: Index, positions: [Int]) -> [Condition] {
  require every position in positions { 0 <= position < index.conditions.size }
  claim spells(index, positions, result)

  positions.map(position => index.conditions[position])
}

proof fn order_is_kept(index: Index, dataset: Dataset) {
  require dataset.offers_in_order(index.conditions)
  claim every i, a in index.conditions {
    every j, b in index.conditions {
      dataset.comes_before(a, b) == (i < j) and identical(a, b) == (i == j)
    }
  }
}

proof fn Search.side_is_kept(
  self,
  index: Index,
  dataset: Dataset,
  positions: [Int],
  description: [Condition],
  is_hit: Bool,
) {
  require @is_over(index, dataset), spells(index, positions, description)
  claim @count(positions, is_hit) == count_on_side(dataset, is_hit, description)

  spec records = records_with(dataset, is_hit)
  unfold @count(positions, is_hit)
  prove every at, position in positions { stands_for(@covers[position], dataset, description[at]) }
  prove every at, record in records {
    @covers_record(positions, is_hit, at) == dataset.fits(record, description)
  }
}

proof fn Search.score_is_kept(
  self,
  index: Index,
  dataset: Dataset,
  positions: [Int],
  description: [Condition],
) {
  require @is_over(index, dataset), spells(index, positions, description)
  claim @count(positions, true) + @count(positions, false) == dataset.count_fitting(description)
  claim @count(positions, true) == dataset.count_fitting_hits(description)
  claim @score_of(positions) == best.score_of(dataset, description, @criteria.direction)

  @side_is_kept(index, dataset, positions, description, true)
  @side_is_kept(index, dataset, positions, description, false)
  sides_add_up(dataset, description)
  prove @scoring.overall.hits
    == range_list(0, dataset.hits.total).count(record => dataset.hits.picks(record))
  prove @scoring.overall.hits + @scoring.overall.misses == dataset.hits.total
}

proof fn shortness_is_kept(
  index: Index,
  dataset: Dataset,
  a: [Int],
  b: [Int],
  shorter: [Condition],
  longer: [Condition],
) {
  require dataset.offers_in_order(index.conditions),
    spells(index, a, shorter),
    spells(index, b, longer)
  claim is_shorter(a, b) == best.is_made_from_fewer(shorter, longer)

  order_is_kept(index, dataset)
}

proof fn Search.beating_is_kept(
  self,
  index: Index,
  dataset: Dataset,
  positions: [Int],
  description: [Condition],
) {
  require @is_over(index, dataset), spells(index, positions, description)

  spec direction = @criteria.direction
  claim @beats_all_shorter(positions) == best.beats_all_shorter(dataset, description, direction)

  @score_is_kept(index, dataset, positions, description)
  prove every shorter: best.Description {
    if @beats_all_shorter(positions) and best.is_made_from_fewer(shorter.conditions, description) {
      best.score_of(dataset, shorter.conditions, direction) < @score_of(positions)
    }
  } by {
    spec choice = Choice { conditions: positions_of(index, shorter.conditions) }
    @score_is_kept(index, dataset, choice.conditions, shorter.conditions)
    shortness_is_kept(index, dataset, choice.conditions, positions, shorter.conditions, description)
  }

  prove every choice: Choice {
    if best.beats_all_shorter(dataset, description, direction)
        and is_shorter(choice.conditions, positions) {
      @score_of(choice.conditions) < @score_of(positions)
    }
  } by {
    spec shorter = best.Description { conditions: conditions_at(index, choice.conditions) }
    @score_is_kept(index, dataset, choice.conditions, shorter.conditions)
    shortness_is_kept(index, dataset, choice.conditions, positions, shorter.conditions, description)
  }
}

spec fn Search.is_rank_of(self, index: Index, rank: Rank, description: [Condition]) -> Bool {
  spells(index, rank.description, description) and rank == @rank_of(rank.description)
}

proof fn Search.qualifying_is_kept(
  self,
  index: Index,
  dataset: Dataset,
  rank: Rank,
  description: [Condition],
) {
  require @is_over(index, dataset), @is_rank_of(index, rank, description)
  claim @is_listable(rank) == best.qualifies(dataset, description, @criteria)

  order_is_kept(index, dataset)
  @score_is_kept(index, dataset, rank.description, description)
  @beating_is_kept(index, dataset, rank.description, description)
  prove is_ascending(rank.description) == dataset.offers_in_order(description)
}

proof fn Search.ranking_is_kept(
  self,
  index: Index,
  dataset: Dataset,
  a: Rank,
  b: Rank,
  first: [Condition],
  second: [Condition],
) {
  require @is_over(index, dataset), @is_rank_of(index, a, first), @is_rank_of(index, b, second)
  claim if outranks(a, b) { best.is_better(dataset, first, second, @criteria.direction) }
  claim if a == b { identical(first, second) }

  @score_is_kept(index, dataset, a.description, first)
  @score_is_kept(index, dataset, b.description, second)
  prove every at in 0..min(first.size, second.size) {
    if a.description[..at] == b.description[..at] and a.description[at] < b.description[at] {
      identical(first[..at], second[..at]) and dataset.comes_before(first[at], second[at])
    }
  }
}

// The index only leaves out conditions that are too rare to be in any description that qualifies.
proof fn Search.index_has_enough(self, index: Index, dataset: Dataset, description: [Condition]) {
  require @is_over(index, dataset), best.qualifies(dataset, description, @criteria)
  claim every condition in description { includes(index.conditions, condition) } by {
    count_implied(
      range_list(0, dataset.hits.total),
      record => dataset.fits(record, description),
      record => dataset.fits(record, [condition]),
    )
  }
}

proof fn Search.leaders_are_best(
  self,
  index: Index,
  dataset: Dataset,
  leaders: Leaders,
  listed: [List<Condition>],
) {
  require @is_over(index, dataset),
    @are_sound(leaders),
    every rank: Rank { not @is_owed(rank, leaders) }
  require listed.size == leaders.list.size
  require every at, leader in leaders.list { spells(index, leader.description, listed[at]) }
  claim best.is_best_list(dataset, listed, @criteria, @top)

  prove every at, leader in leaders.list { @is_rank_of(index, leader.rank(), listed[at]) }

  prove every j in 0..listed.size {
    every i in 0..j {
      best.is_better(dataset, listed[i], listed[j], @criteria.direction)
    }
  } by {
    @ranking_is_kept(
      index,
      dataset,
      leaders.list[i].rank(),
      leaders.list[j].rank(),
      listed[i],
      listed[j],
    )
  }

  prove every other: best.Description {
    if best.qualifies(dataset, other.conditions, @criteria) {
      best.is_listed_or_beaten(dataset, other.conditions, listed, @criteria.direction, @top)
    }
  } by {
    @index_has_enough(index, dataset, other.conditions)
    spec positions = positions_of(index, other.conditions)
    spec rank = @rank_of(positions)
    @qualifying_is_kept(index, dataset, rank, other.conditions)
    prove every at, leader in leaders.list {
      (if leader.rank() == rank { identical(listed[at], other.conditions) })
        and if outranks(leader.rank(), rank) {
          best.is_better(dataset, listed[at], other.conditions, @criteria.direction)
        }
    } by {
      @ranking_is_kept(index, dataset, leader.rank(), rank, listed[at], other.conditions)
    }
  }
}
