// What the search knows as it goes. A description here is a list of positions in the index, in any
// order, and its counts are those of the records that all its conditions' covers have.

part of search

spec data Choice { conditions: List<Int> }

spec fn is_subset(a: [Int], b: [Int]) -> Bool {
  every condition in a { b.has(condition) }
}

spec fn is_shorter(a: [Int], b: [Int]) -> Bool { is_subset(a, b) and not is_subset(b, a) }

spec fn Search.is_description(self, description: [Int]) -> Bool {
  description.all_distinct(condition => condition)
    and every condition in description { 0 <= condition < @covers.size }
}

// Hits and misses are numbered separately, and is_hit says which of them is meant.
spec fn Search.covers_record(self, description: [Int], is_hit: Bool, record: Int) -> Bool {
  every condition in description {
    @covers.get(condition) is some(cover)
      and if is_hit { cover.hits.has(record) } else { cover.misses.has(record) }
  }
}

spec fn Search.records(self, is_hit: Bool) -> [Int] {
  range_list(0, if is_hit { @scoring.overall.hits } else { @scoring.overall.misses })
}

spec fn Search.count(self, description: [Int], is_hit: Bool) -> Int {
  opaque

  claim 0 <= result <= @records(is_hit).size

  @records(is_hit).count(record => @covers_record(description, is_hit, record))
}

spec fn Search.score_of(self, description: [Int]) -> Int {
  hits = @count(description, true)
  overall = @scoring.overall
  size = hits + @count(description, false)
  exact_score(size, hits, overall.hits + overall.misses, overall.hits, @scoring.direction)
}

spec fn Search.rank_of(self, description: [Int]) -> Rank {
  size = @count(description, true) + @count(description, false)
  Rank { score: @score_of(description), size, description }
}

spec fn Search.has_rate_allowed(self, description: [Int]) -> Bool {
  hits = @count(description, true)
  has_rate_within(hits, hits + @count(description, false), @criteria.limits)
}

spec fn Search.is_cover_of(self, cover: Cover, description: [Int]) -> Bool {
  opaque
  cover.is_out_of(@scoring.overall)
    and (every record in 0..@scoring.overall.hits {
      cover.hits.has(record) == @covers_record(description, true, record)
    })
    and every record in 0..@scoring.overall.misses {
      cover.misses.has(record) == @covers_record(description, false, record)
    }
}

// Says whether a scope's lists have each record that fits a description, just once.
spec fn Search.is_scope_of(self, scope: Scope, description: [Int]) -> Bool {
  opaque
  scope.hits.size == scope.total.hits
    and scope.misses.size == scope.total.misses
    and @holds_all(scope.hits, true, description)
    and @holds_all(scope.misses, false, description)
}

spec fn Search.holds_all(self, records: [Int], is_hit: Bool, description: [Int]) -> Bool {
  opaque
  every longer: Choice {
    if is_subset(description, longer.conditions) {
      @count(longer.conditions, is_hit)
        == records.count(record => @covers_record(longer.conditions, is_hit, record))
    }
  }
}

spec fn Search.is_cover_in(self, scope: Scope, cover: Cover, description: [Int]) -> Bool {
  opaque
  @picks_among(cover.hits, scope.hits, true, description)
    and @picks_among(cover.misses, scope.misses, false, description)
}

spec fn Search.picks_among(
  self,
  members: Members,
  records: [Int],
  is_hit: Bool,
  description: [Int],
) -> Bool {
  members.is_out_of(records.size) and every at, record in records {
    members.has(at) == @covers_record(description, is_hit, record)
  }
}

spec fn Search.are_counts_of(self, counts: Counts, description: [Int]) -> Bool {
  counts.hits == @count(description, true) and counts.misses == @count(description, false)
}

spec fn Search.beats_all_shorter(self, description: [Int]) -> Bool {
  opaque
  every shorter: Choice {
    if is_shorter(shorter.conditions, description) {
      @score_of(shorter.conditions) < @score_of(description)
    }
  }
}

// Says whether a description would be listed, if there were room for them all.
spec fn Search.is_listable(self, rank: Rank) -> Bool {
  opaque
  description = rank.description
  is_ascending(description)
    and @is_description(description)
    and 1 <= description.size <= @criteria.max_conditions
    and @count(description, true) + @count(description, false) >= @criteria.min_size
    and @has_rate_allowed(description)
    and rank == @rank_of(description)
    and @beats_all_shorter(description)
}

// Says whether the answer would be wrong if the search stopped with these leaders.
spec fn Search.is_owed(self, rank: Rank, leaders: Leaders) -> Bool {
  @is_listable(rank) and not leaders.settles(rank)
}

spec fn Search.are_sound(self, leaders: Leaders) -> Bool {
  leaders.room == @top and every leader in leaders.list { @is_listable(leader.rank()) }
}

// Says whether a rank has no more records than a node, and scores more than its to_beat.
spec fn Search.is_within(self, rank: Rank, node: Node) -> Bool {
  @count(rank.description, true) <= node.counts.hits
    and @count(rank.description, false) <= node.counts.misses
    and rank.score > node.to_beat
}

spec fn Search.is_node_of(self, node: Node, description: [Int]) -> Bool {
  opaque
  @are_counts_of(node.counts, description) and node.to_beat >= 0 and every rank: Rank {
    if @is_listable(rank) and is_shorter(description, rank.description) {
      rank.score > node.to_beat
    }
  }
}

spec fn Search.is_prefix(self, prefix: Prefix) -> Bool {
  @is_description(prefix.description)
    and @is_node_of(prefix.node, prefix.description)
    and @is_scope_of(prefix.scope, prefix.description)
    and @is_cover_in(prefix.scope, prefix.cover, prefix.description)
}

// The empty description has no last condition to replace, so it's its own sibling.
spec fn sibling_of(description: [Int], condition: Int) -> [Int] {
  if description.is_empty() { [] } else { description[..description.size - 1] + [condition] }
}

spec fn Search.is_candidate(self, candidate: Branch, description: [Int], scope: Scope) -> Bool {
  candidate.condition < @covers.size
    and @is_cover_in(scope, candidate.cover, [candidate.condition])
    and not description.has(candidate.condition)
    and @is_node_of(candidate.node, sibling_of(description, candidate.condition))
}

spec fn Search.is_branch(self, branch: Branch, description: [Int], scope: Scope) -> Bool {
  branch.condition < @covers.size
    and @is_cover_in(scope, branch.cover, [branch.condition])
    and not description.has(branch.condition)
    and @is_node_of(branch.node, description + [branch.condition])
}

spec fn adds(branches: [Branch], condition: Int) -> Bool {
  any branch in branches { branch.condition == condition }
}

// Says whether a rank adds one or more of the candidates to a description, and nothing else.
spec fn is_under(rank: Rank, description: [Int], candidates: [Branch]) -> Bool {
  is_shorter(description, rank.description) and every condition in rank.description {
    description.has(condition) or adds(candidates, condition)
  }
}

// Says whether each condition that a rank adds is that of a branch, which the rank goes beyond.
spec fn is_left_to(rank: Rank, description: [Int], branches: [Branch]) -> Bool {
  every condition in rank.description {
    description.has(condition)
      or (adds(branches, condition) and is_shorter(description + [condition], rank.description))
  }
}

spec fn Search.are_branches(self, branches: [Branch], description: [Int], scope: Scope) -> Bool {
  branches.all_distinct(branch => branch.condition)
    and every branch in branches { @is_branch(branch, description, scope) }
}

// Says whether every branch but the one at `at` could be added to a prefix.
spec fn Search.can_refine(self, prefix: Prefix, branches: [Branch], at: Int) -> Bool {
  0 <= at < branches.size
    and @is_prefix(prefix)
    and branches.all_distinct(branch => branch.condition)
    and every other, branch in branches {
      if other != at { @is_candidate(branch, prefix.description, prefix.scope) }
    }
}

spec fn is_lookup_of(lookup: Lookup, branches: [Branch], scope: Scope) -> Bool {
  lookup.total == scope.total
    and lookup.covers.size == branches.size
    and every at, branch in branches { identical(lookup.covers[at], branch.cover) }
}

// Says whether the branch at `at` is the one to try its condition together with another's. Sparse
// branches come before the others for this.
spec fn goes_before(branches: [Branch], at: Int, other: Int) -> Bool {
  require 0 <= at < branches.size, 0 <= other < branches.size

  is_sparse = branches[at].cover.is_sparse()
  if is_sparse == branches[other].cover.is_sparse() { at < other } else { is_sparse }
}

// Says whether a rank goes beyond a description only by branches that the one at `at` goes before.
spec fn adds_later_branches(rank: Rank, description: [Int], branches: [Branch], at: Int) -> Bool {
  require 0 <= at < branches.size

  is_shorter(description, rank.description) and every condition in rank.description {
    description.has(condition) or any other, branch in branches {
      branch.condition == condition and goes_before(branches, at, other)
    }
  }
}

// Says whether a rank is for the branch at `at` to try.
spec fn is_led_by(rank: Rank, description: [Int], branches: [Branch], at: Int) -> Bool {
  require 0 <= at < branches.size

  adds_later_branches(rank, description + [branches[at].condition], branches, at)
}

// Says whether the branch at `at`, with which a prefix ends, has left nothing of its share owed.
spec fn Search.has_tried(
  self,
  prefix: Prefix,
  branches: [Branch],
  at: Int,
  before: Leaders,
  after: Leaders,
) -> Bool {
  require 0 <= at < branches.size

  @are_sound(after) and every rank: Rank {
    if @is_owed(rank, after) {
      @is_owed(rank, before) and not adds_later_branches(rank, prefix.description, branches, at)
    }
  }
}

// Says whether a score beats each description that adds from 1 to `room` of the conditions.
spec fn Search.beats(self, score: Int, chosen: [Int], conditions: [Int], room: Int) -> Bool {
  decreases conditions.size

  if room <= 0 or conditions.is_empty() { return true }
  @score_of(chosen + [conditions[0]]) < score
    and @beats(score, chosen + [conditions[0]], conditions[1..], room - 1)
    and @beats(score, chosen, conditions[1..], room)
}

spec fn Search.drops_only_help(self, without: Counts, narrowed: Counts) -> Bool {
  (@scoring.direction is :lower or narrowed.misses == without.misses)
    and (@scoring.direction is :higher or narrowed.hits == without.hits)
}
