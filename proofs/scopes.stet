// Why counting among a sparse branch's records gives the same counts, and why each description has
// a branch to try it.

part of search

proof fn Search.side_counts(
  self,
  records: [Int],
  is_hit: Bool,
  own: Members,
  added: Members,
  description: [Int],
  condition: Int,
) {
  require @holds_all(records, is_hit, description), @picks_among(own, records, is_hit, description)
  require @picks_among(added, records, is_hit, [condition])
  claim @count(description + [condition], is_hit)
    == range_list(0, records.size).count(at => own.has(at) and added.has(at))

  spec longer = Choice { conditions: description + [condition] }
  count_same(
    range_list(0, records.size),
    at => @covers_record(longer.conditions, is_hit, records[at]),
    at => own.has(at) and added.has(at),
  )
}

proof fn Search.count_in_scope(self, prefix: Prefix, added: Branch) {
  spec scope = prefix.scope
  spec cover = prefix.cover
  spec description = prefix.description

  require @is_prefix(prefix)
  require @is_cover_in(scope, added.cover, [added.condition])

  claim cover.is_out_of(scope.total) and added.cover.is_out_of(scope.total)
  claim @count(description + [added.condition], true)
    == range_list(0, scope.total.hits).count(at => cover.hits.has(at) and added.cover.hits.has(at))
  claim @count(description + [added.condition], false) == range_list(0, scope.total.misses)
    .count(at => cover.misses.has(at) and added.cover.misses.has(at))

  @side_counts(scope.hits, true, cover.hits, added.cover.hits, description, added.condition)
  @side_counts(scope.misses, false, cover.misses, added.cover.misses, description, added.condition)
}

proof fn Search.scope_holds_longer(self, scope: Scope, description: [Int], condition: Int) {
  require @is_scope_of(scope, description)
  claim @is_scope_of(scope, description + [condition])
}

proof fn Search.list_counts_longer(
  self,
  records: [Int],
  is_hit: Bool,
  list: List<Size>,
  description: [Int],
  longer: Choice,
) {
  require @holds_all(records, is_hit, description), records.size <= 1 << 56
  require @picks_among(:sparse(list), records, is_hit, description)
  require is_subset(description, longer.conditions)
  claim @count(longer.conditions, is_hit)
    == list.count(at => @covers_record(longer.conditions, is_hit, records[at]))

  count_by_position(records, record => @covers_record(longer.conditions, is_hit, record))
  list_counts_as_set(
    list,
    records.size,
    at => 0 <= at < records.size and @covers_record(longer.conditions, is_hit, records[at]),
  )
}

proof fn Search.list_holds_all(
  self,
  records: [Int],
  is_hit: Bool,
  list: List<Size>,
  description: [Int],
) {
  require @holds_all(records, is_hit, description), records.size <= 1 << 56
  require @picks_among(:sparse(list), records, is_hit, description)

  spec inner = list.map(at => records[at])
  claim @holds_all(inner, is_hit, description)

  prove every longer: Choice {
    if is_subset(description, longer.conditions) {
      @count(longer.conditions, is_hit)
        == inner.count(record => @covers_record(longer.conditions, is_hit, record))
    }
  } by {
    @list_counts_longer(records, is_hit, list, description, longer)
  }
}

spec fn lists_cover(group: RecordLists, cover: Cover) -> Bool {
  (cover.hits is :sparse(hits) and hits == group.hits)
    and (cover.misses is :sparse(misses) and misses == group.misses)
}

// Says whether `inner` has just the records that `group` lists within `scope`.
spec fn is_narrowed(inner: Scope, scope: Scope, group: RecordLists) -> Bool {
  inner.total.hits == group.hits.size
    and inner.total.misses == group.misses.size
    and are_taken_from(inner.hits, scope.hits, group.hits)
    and are_taken_from(inner.misses, scope.misses, group.misses)
}

spec fn are_taken_from(inner: [Int], outer: [Int], positions: [Int]) -> Bool {
  inner.size == positions.size and every at, position in positions {
    0 <= position < outer.size and inner[at] == outer[position]
  }
}

proof fn Search.inner_scope_holds_all(
  self,
  inner: Scope,
  prefix: Prefix,
  group: RecordLists,
  everything: Cover,
) {
  spec scope = prefix.scope
  spec cover = prefix.cover
  spec description = prefix.description

  require @is_prefix(prefix), lists_cover(group, cover)
  require is_narrowed(inner, scope, group), everything.is_out_of(inner.total)
  require every at in 0..inner.total.hits { everything.hits.has(at) }
  require every at in 0..inner.total.misses { everything.misses.has(at) }

  claim @is_scope_of(inner, description) and @is_cover_in(inner, everything, description)

  if cover.hits is :sparse(hits) and cover.misses is :sparse(misses) {
    @list_holds_all(scope.hits, true, hits, description)
    @list_holds_all(scope.misses, false, misses, description)
  }
}

// A condition that shares too few records with a description can't be listed together with it.
proof fn Search.lists_share_enough(
  self,
  rank: Rank,
  prefix: Prefix,
  group: RecordLists,
  added: Branch,
  minimum: MinCounts,
) {
  spec scope = prefix.scope
  spec cover = prefix.cover
  spec description = prefix.description

  require @is_prefix(prefix)
  require @is_cover_in(scope, added.cover, [added.condition]), minimum.size == @criteria.min_size
  require lists_cover(group, cover)

  claim if @is_listable(rank)
      and is_subset(description + [added.condition], rank.description)
      and @count(rank.description, true) >= minimum.hits {
    has_enough(added.cover, group, minimum)
  }

  @count_in_scope(prefix, added)
  either_list_counts(cover.hits, added.cover.hits, scope.total.hits)
  either_list_counts(cover.misses, added.cover.misses, scope.total.misses)
  @counts_fall(description + [added.condition], rank.description)

  // What's listed beats the empty description, so it has a record even if the minimum is 0.
  @empty_scores_nothing()
  @listable_beats(rank, [])
  unfold @is_listable(rank)
}

// That's the first sparse branch whose condition it has, or else the first of any kind.
proof fn some_branch_leads(rank: Rank, description: [Int], branches: [Branch]) {
  require every branch in branches { not description.has(branch.condition) }
  claim if is_shorter(description, rank.description) and is_left_to(rank, description, branches) {
    any at in 0..branches.size { is_led_by(rank, description, branches, at) }
  }

  if is_shorter(description, rank.description) and is_left_to(rank, description, branches) {
    spec first = branches.find_where(branch => rank.description.has(branch.condition))
    spec first_sparse = branches.find_where(
      branch => rank.description.has(branch.condition) and branch.cover.is_sparse()
    )
    if (first_sparse else first) is some(at) { prove is_led_by(rank, description, branches, at) }
  }
}
