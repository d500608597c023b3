// Why each reason for skipping a branch is safe.

part of search

proof fn subset_is_no_larger(a: [Int], b: [Int]) {
  require a.all_distinct(condition => condition)
  claim if is_subset(a, b) { a.size <= b.size }

  if is_subset(a, b) { pigeonhole(a, condition => condition, b) }
}

proof fn shorter_is_smaller(a: [Int], b: [Int]) {
  require a.all_distinct(condition => condition)
  claim if is_shorter(a, b) { a.size < b.size }

  if b.first_where(condition => not a.has(condition)) is some(extra) {
    subset_is_no_larger(a + [extra], b)
  }
}

proof fn left_is_longer(rank: Rank, description: [Int], branches: [Branch]) {
  require description.all_distinct(condition => condition)
  require is_shorter(description, rank.description), is_left_to(rank, description, branches)
  claim description.size + 1 < rank.description.size

  if rank.description.first_where(condition => not description.has(condition)) is some(extra) {
    shorter_is_smaller(description + [extra], rank.description)
  }
}

// A test that implies another passes fewer records, unless the two agree on them all.
proof fn count_implied(records: [Int], narrow: fn(Int) -> Bool, wide: fn(Int) -> Bool) {
  require every record in records {
    if narrow(record) { wide(record) }
  }

  decreases records.size
  claim records.count(narrow) <= records.count(wide)
  claim if records.count(narrow) == records.count(wide) {
    every record in records { narrow(record) == wide(record) }
  }

  if records.size > 0 { count_implied(records[..records.size - 1], narrow, wide) }
}

proof fn Search.narrowing(self, a: [Int], b: [Int], is_hit: Bool) {
  require is_subset(a, b)
  claim @count(b, is_hit) <= @count(a, is_hit)
  claim if @count(b, is_hit) == @count(a, is_hit) {
    every record in @records(is_hit) {
      @covers_record(a, is_hit, record) == @covers_record(b, is_hit, record)
    }
  }

  count_implied(
    @records(is_hit),
    record => @covers_record(b, is_hit, record),
    record => @covers_record(a, is_hit, record),
  )
}

proof fn Search.counts_fall(self, a: [Int], b: [Int]) {
  claim if is_subset(a, b) {
    @count(b, true) <= @count(a, true) and @count(b, false) <= @count(a, false)
  }

  if is_subset(a, b) {
    @narrowing(a, b, true)
    @narrowing(a, b, false)
  }
}

proof fn Search.order_is_ignored(self, a: [Int], b: [Int]) {
  require is_subset(a, b), is_subset(b, a)
  claim @count(a, true) == @count(b, true) and @count(a, false) == @count(b, false)

  @counts_fall(a, b)
  @counts_fall(b, a)
}

proof fn Search.empty_scores_nothing(self) {
  claim @are_counts_of(@scoring.overall, []) and @score_of([]) == 0
  claim @is_cover_of(@everything, [])
}

proof fn Search.listable_beats(self, rank: Rank, shorter: [Int]) {
  claim if @is_listable(rank) and is_shorter(shorter, rank.description) {
    @score_of(shorter) < rank.score
  }
}

proof fn Search.starts_at_root(self, root: Node, scope: Scope, candidates: [Branch]) {
  require scope.total == @scoring.overall,
    scope.hits == @records(true),
    scope.misses == @records(false)
  require root.counts == @scoring.overall, root.to_beat == 0
  require candidates.size == @covers.size,
    every at, candidate in candidates {
      candidate.condition == at and identical(candidate.cover, @covers[at])
    }

  claim every rank: Rank {
    if @is_listable(rank) { is_under(rank, [], candidates) }
  } by {
    prove not is_subset(rank.description, [])
    prove every condition in rank.description { candidates[condition].condition == condition }
  }

  claim @is_node_of(root, []) and @is_scope_of(scope, []) and @is_cover_in(scope, @everything, [])
  claim every candidate in candidates {
    @is_cover_in(scope, candidate.cover, [candidate.condition])
  }

  @empty_scores_nothing()
}

proof fn Search.narrow_cover(
  self,
  cover: Cover,
  description: [Int],
  condition: Size,
  narrower: Cover,
) {
  require @is_cover_of(cover, description), condition < @covers.size
  require narrower.is_out_of(@scoring.overall)
  require every record in 0..@scoring.overall.hits {
    narrower.hits.has(record) == (cover.hits.has(record) and @covers[condition].hits.has(record))
  }

  require every record in 0..@scoring.overall.misses {
    narrower.misses.has(record)
      == (cover.misses.has(record) and @covers[condition].misses.has(record))
  }

  claim @is_cover_of(narrower, description + [condition])
}

proof fn Search.count_added(self, cover: Cover, description: [Int], condition: Size) {
  require @is_cover_of(cover, description), condition < @covers.size

  spec added = @covers[condition]
  claim cover.is_out_of(@scoring.overall)
  claim @count(description + [condition], true) == range_list(0, @scoring.overall.hits)
    .count(record => cover.hits.has(record) and added.hits.has(record))
  claim @count(description + [condition], false) == range_list(0, @scoring.overall.misses)
    .count(record => cover.misses.has(record) and added.misses.has(record))

  unfold @is_cover_of(cover, description)
  unfold @count(description + [condition], true)
  unfold @count(description + [condition], false)
}

proof fn Search.longer_is_within(self, rank: Rank, node: Node, description: [Int]) {
  require @is_node_of(node, description)
  claim if @is_listable(rank) and is_shorter(description, rank.description) {
    @is_within(rank, node)
  }

  @counts_fall(description, rank.description)
}

// What's known of a description and of its sibling limits all that has the conditions of both.
proof fn Search.extending_narrows(self, prefix: Prefix, candidate: Branch) {
  spec description = prefix.description
  spec node = prefix.node

  require @is_prefix(prefix), @is_candidate(candidate, description, prefix.scope)

  spec extended = description + [candidate.condition]
  claim @are_counts_of(node.counts, description) and node.to_beat >= 0
  claim @are_counts_of(candidate.node.counts, sibling_of(description, candidate.condition))
  claim every rank: Rank {
    if @is_listable(rank) and is_subset(extended, rank.description) {
      @is_within(rank, node)
        and @is_within(rank, candidate.node)
        and @count(rank.description, true) <= @count(extended, true)
        and @count(rank.description, false) <= @count(extended, false)
        and @count(extended, true) + @count(extended, false) >= @criteria.min_size
    }
  } by {
    prove is_shorter(description, extended),
      is_shorter(sibling_of(description, candidate.condition), extended)
    @longer_is_within(rank, node, description)
    @longer_is_within(rank, candidate.node, sibling_of(description, candidate.condition))
    @counts_fall(extended, rank.description)
  }
}

proof fn Search.bound_holds(self, rank: Rank, counts: Counts) {
  require @is_listable(rank)
  require @count(rank.description, true) <= counts.hits,
    @count(rank.description, false) <= counts.misses
  claim @scoring.best_within(counts, @criteria.min_size) is some(bound) and rank.score <= bound
}

// If a condition removes no hits, or no misses, from a description, it removes none from a longer
// one.
proof fn Search.stays_idle(
  self,
  without: [Int],
  narrowed: [Int],
  condition: Int,
  whole: [Int],
  is_hit: Bool,
) {
  require is_subset(without, narrowed), narrowed.has(condition), not without.has(condition)
  require is_subset(narrowed, whole)

  spec rest = whole.filter(other => other != condition)
  claim if @count(without, is_hit) == @count(narrowed, is_hit) {
    @count(rest, is_hit) == @count(whole, is_hit)
  }

  @narrowing(without, narrowed, is_hit)
  prove is_subset(without, rest), is_subset(rest, whole)
  if @count(without, is_hit) == @count(narrowed, is_hit) {
    count_same(
      @records(is_hit),
      record => @covers_record(rest, is_hit, record),
      record => @covers_record(whole, is_hit, record),
    )
  }
}

proof fn Search.useless_condition(
  self,
  without: [Int],
  narrowed: [Int],
  condition: Int,
  before: Counts,
  after: Counts,
) {
  require is_subset(without, narrowed), narrowed.has(condition), not without.has(condition)
  require @are_counts_of(before, without), @are_counts_of(after, narrowed)
  claim every rank: Rank {
    if @drops_only_help(before, after) and is_subset(narrowed, rank.description) {
      not @is_listable(rank)
    }
  } by {
    spec rest = rank.description.filter(other => other != condition)
    @stays_idle(without, narrowed, condition, rank.description, true)
    @stays_idle(without, narrowed, condition, rank.description, false)
    prove is_shorter(rest, rank.description)
    @counts_fall(rest, rank.description)

    // So the description scores at least as well without this condition.
    prove @score_of(rest) >= @score_of(rank.description)
  }
}

proof fn Search.useless_is_never_listed(
  self,
  description: [Int],
  condition: Int,
  own: Counts,
  sibling: Counts,
  counts: Counts,
) {
  require @is_description(description), not description.has(condition)
  require @are_counts_of(own, description),
    @are_counts_of(sibling, sibling_of(description, condition))
  require @are_counts_of(counts, description + [condition])
  claim if @drops_only_help(own, counts) or @drops_only_help(sibling, counts) {
    every rank: Rank {
      if is_subset(description + [condition], rank.description) { not @is_listable(rank) }
    }
  }

  @useless_condition(description, description + [condition], condition, own, counts)
  @useless_condition(
    sibling_of(description, condition),
    description + [condition],
    description.last() else condition,
    sibling,
    counts,
  )
}

// What has all of a description's conditions is that description, or else has to score more.
proof fn Search.longer_scores_more(self, description: [Int]) {
  claim every rank: Rank {
    if @is_listable(rank) and is_subset(description, rank.description) {
      if is_subset(rank.description, description) {
        rank.score == @score_of(description) and @has_rate_allowed(description)
      } else {
        rank.score > @score_of(description)
      }
    }
  } by {
    if is_subset(rank.description, description) { @order_is_ignored(description, rank.description) }
  }
}

// These two show that `beats` goes through all the shorter descriptions, and through no others.
proof fn Search.beating_is_sound(
  self,
  score: Int,
  chosen: [Int],
  conditions: [Int],
  room: Int,
  other: [Int],
) {
  require @beats(score, chosen, conditions, room)
  require is_shorter(chosen, other), is_subset(other, chosen + conditions)
  require conditions.count(condition => other.has(condition)) <= room
  decreases conditions.size
  claim @score_of(other) < score

  spec next = chosen + [conditions[0]]
  if not other.has(conditions[0]) {
    @beating_is_sound(score, chosen, conditions[1..], room, other)
  } else if is_subset(other, next) {
    @order_is_ignored(other, next)
  } else {
    @beating_is_sound(score, next, conditions[1..], room - 1, other)
  }
}

proof fn Search.beating_is_complete(self, rank: Rank, chosen: [Int], conditions: [Int], room: Int) {
  require @is_listable(rank), is_subset(chosen + conditions, rank.description)
  require chosen.size + room < rank.description.size
  decreases conditions.size
  claim @beats(rank.score, chosen, conditions, room)

  if room > 0 and conditions.size > 0 {
    spec next = chosen + [conditions[0]]
    subset_is_no_larger(rank.description, next)
    @listable_beats(rank, next)
    @beating_is_complete(rank, next, conditions[1..], room - 1)
    @beating_is_complete(rank, chosen, conditions[1..], room)
  }
}

proof fn Search.listable_when_it_beats_shorter(self, description: [Int], sorted: [Int]) {
  require is_ascending(sorted), is_subset(sorted, description), is_subset(description, sorted)
  require @is_description(description), 1 <= sorted.size <= @criteria.max_conditions
  require @count(description, true) + @count(description, false) >= @criteria.min_size
  require @score_of(description) > 0, @has_rate_allowed(description)

  spec own = Rank { ..@rank_of(description), description: sorted }
  claim @is_cover_of(@everything, [])
  claim @is_listable(own) == @beats(own.score, [], sorted, sorted.size - 1)
  claim every rank: Rank {
    if @is_listable(rank)
        and is_subset(description, rank.description)
        and is_subset(rank.description, description) {
      rank == own
    }
  } by {
    same_members_sorted(rank.description, sorted, (a, b) => a < b)
  }

  @empty_scores_nothing()
  @order_is_ignored(description, sorted)
  if @is_listable(own) { @beating_is_complete(own, [], sorted, sorted.size - 1) }
  if @beats(own.score, [], sorted, sorted.size - 1) {
    prove every shorter: Choice {
      if is_shorter(shorter.conditions, sorted) { @score_of(shorter.conditions) < own.score }
    } by {
      if shorter.conditions.size > 0 {
        @beating_is_sound(own.score, [], sorted, sorted.size - 1, shorter.conditions)
      }
    }

    prove @beats_all_shorter(sorted)
  }
}
