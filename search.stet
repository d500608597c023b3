// Searches combinations of conditions, depth first, for the best descriptions.
//
// 1. `run` indexes the conditions. Each gets a cover, which is the set of records that meet it
//    (cover.stet). Most covers are dense, with a bit for every record. That of a category's rare
//    value is sparse, and just lists its records.
// 2. `refine` takes a prefix, which is empty at first, and tries adding each candidate condition.
//    `try_adding` counts that description, and offers it to the leaders (leaders.stet). The
//    candidate becomes a branch, unless no part of its group could be listed.
// 3. `follow` extends the prefix by each branch, best first, and refines that in turn, with other
//    branches as its candidates. It skips a branch when the best that any part of its group could
//    score wouldn't get that part listed (score.stet).
//
// A dense branch is refined among the same records as its prefix was. For a sparse branch, nearly
// all of those bits would be wasted, so `refine_sparse` gives it a scope of just its own records,
// and cuts the other branches' covers down to them. From there on, counting only takes time for
// that small group.
//
// lookup.stet does the cutting, for all the sparse branches of one prefix. It keeps the dense
// covers in a grid (grid.stet), which gives a record's bits for 64 covers in one read. It keeps the
// sparse ones in an inverted index (inverted_index.stet), which leads straight to the few that have
// any of the group's records.
//
// best.stet says what the answer has to be, and the parts in proofs/ show that this gives it.

part proofs/search, proofs/pruning, proofs/scopes, proofs/answer

import ./best
import ./condition { Condition, includes }
import ./cover {
  Cover, Index, RecordLists, count_by_position, count_on_side, is_worth_trying, records_with,
  sides_add_up, stands_for,
}
import ./criteria { Criteria }
import ./dataset { Dataset }
import ./leaders { Leader, Leaders, Rank, outranks }
import ./lookup { Lookup, MinCounts, has_enough, has_position, is_cut_from }
import ./members { Members, either_list_counts, is_ascending, list_counts_as_set }
import ./rate_limits { has_rate_within }
import ./score { Counts, Scoring, exact_score }

// The descriptions are best first. `scored` counts all that were scored on the way.
pub data Found { descriptions: List<List<Condition>>, scored: Size }

type Search { criteria: Criteria, top: Size, scoring: Scoring, covers: [Cover], everything: Cover }
  claim @scoring.direction == @criteria.direction
  claim every cover in @covers { cover.is_out_of(@scoring.overall) }
  claim @everything.is_out_of(@scoring.overall)
  claim every record in 0..@scoring.overall.hits { @everything.hits.has(record) }
  claim every record in 0..@scoring.overall.misses { @everything.misses.has(record) }

type Progress { leaders: Leaders, scored: Size = 0 }

// What's known of a description. to_beat is the best score seen for it or for a shorter one made
// from its conditions. That leaves some shorter ones out, so it's enough to prune by, but not to
// list by.
data Node { counts: Counts, to_beat: i128 }

// The records that a part of the search counts among. It starts with them all, and goes on with
// just a sparse branch's, which its covers then number by their positions in these lists.
data Scope { total: Counts, hits: ProofOnly<List<Int>>, misses: ProofOnly<List<Int>> }

// A description that's being refined by adding conditions to it. Its cover is within the scope.
data Prefix { description: List<Size>, node: Node, scope: Scope, cover: Cover }

// A condition, its cover within the scope, and the node that adding it led to.
data Branch { condition: Size, cover: read Cover, node: Node }

pub fn run(dataset: Dataset, criteria: Criteria, top: Size) -> Found {
  claim best.is_best_list(dataset, result.descriptions, criteria, top)

  index = Index.of(dataset, criteria.min_size)
  search = Search {
    criteria,
    top,
    scoring: Scoring { overall: index.overall, direction: criteria.direction },
    covers: index.covers,
    everything: Cover.everything(index.overall),
  }

  var progress = Progress { leaders: Leaders.new(top) }
  scope = Scope {
    total: index.overall,
    hits: proof_only(search.records(true)),
    misses: proof_only(search.records(false)),
  }

  node = Node { counts: index.overall, to_beat: 0 }
  candidates = List.filled_by(index.covers.size, condition => {
    Branch { condition, cover: index.covers[condition], node }
  })

  proof search.starts_at_root(node, scope, candidates)
  root = Prefix { description: [], node, scope, cover: search.everything }
  search.refine(root, candidates, edit progress)
  descriptions =
    progress.leaders.list.map(leader => leader.description.map(at => index.conditions[at]))
  proof search.leaders_are_best(index, dataset, progress.leaders, descriptions)
  Found { descriptions, scored: progress.scored }
}

// Tries the descriptions that add some of the candidates to a prefix. A candidate's node is a
// sibling of the prefix's: it has the candidate's condition in place of the prefix's last.
fn Search.refine(self, prefix: Prefix, candidates: [Branch], edit progress: Progress) {
  decreases (@criteria.max_conditions - prefix.description.size, 1)
  spec description = prefix.description
  proved require @is_prefix(prefix)
  proved require candidates.all_distinct(candidate => candidate.condition)
  proved require every candidate in candidates {
    @is_candidate(candidate, description, prefix.scope)
  }

  proved require @are_sound(progress.leaders)
  claim @are_sound(progress.leaders)

  // Nothing that it was asked to try is still owed a place, whether it was tried or skipped.
  claim every rank: Rank {
    if @is_owed(rank, progress.leaders) {
      @is_owed(rank, old progress.leaders) and not is_under(rank, description, candidates)
    }
  }

  prove every rank: Rank {
    if is_shorter(description, rank.description) { description.size < rank.description.size }
  } by {
    shorter_is_smaller(description, rank.description)
  }

  if prefix.description.size >= @criteria.max_conditions { return }
  var branches = List<Branch>()
  for done, candidate in candidates {
    invariant branches.all_distinct(branch => branch.condition)
    invariant every branch in branches {
      @is_branch(branch, description, prefix.scope) and adds(candidates[..done], branch.condition)
    }

    invariant every rank: Rank {
      if @is_owed(rank, progress.leaders) and is_subset(description, rank.description) {
        every tried in candidates[..done] {
          if rank.description.has(tried.condition) {
            adds(branches, tried.condition)
              and is_shorter(description + [tried.condition], rank.description)
          }
        }
      }
    }

    if @try_adding(prefix, candidate, edit progress) is some(branch) { branches.push(branch) }
  }

  // Whatever is still owed adds at least two conditions, and each of them has a branch.
  prove every rank: Rank {
    if @is_owed(rank, progress.leaders) and is_under(rank, description, candidates) {
      is_left_to(rank, description, branches) and description.size + 1 < rank.description.size
    }
  } by {
    if @is_owed(rank, progress.leaders) and is_under(rank, description, candidates) {
      left_is_longer(rank, description, branches)
    }
  }

  if prefix.description.size + 1 == @criteria.max_conditions { return }

  prove every rank: Rank {
    every branch in branches {
      if @is_listable(rank) and is_shorter(description + [branch.condition], rank.description) {
        @is_within(rank, branch.node)
      }
    }
  } by {
    @longer_is_within(rank, branch.node, description + [branch.condition])
  }

  // Following the best first raises the leaders' scores early, which prunes more of the rest.
  branches.retain(branch => @is_promising(branch.node, progress.leaders))
  prove every rank: Rank {
    if @is_owed(rank, progress.leaders) and is_under(rank, description, candidates) {
      is_left_to(rank, description, branches)
    }
  }

  branches.sort_by(branch => -@scoring.score(branch.node.counts))
  @follow(prefix, branches, edit progress)
  prove every rank: Rank {
    if @is_owed(rank, progress.leaders) { not is_under(rank, description, candidates) }
  } by {
    some_branch_leads(rank, description, branches)
  }
}

// Tries the descriptions that add two or more of the branches to a prefix. Each is tried from just
// one branch, which is its first sparse one if it has any, and otherwise its first.
fn Search.follow(self, prefix: Prefix, branches: [Branch], edit progress: Progress) {
  decreases (@criteria.max_conditions - prefix.description.size, 0)
  require prefix.description.size < @criteria.max_conditions
  spec description = prefix.description
  proved require @are_sound(progress.leaders)
  proved require @is_prefix(prefix) and @are_branches(branches, description, prefix.scope)
  claim @are_sound(progress.leaders)
  claim every rank: Rank {
    if @is_owed(rank, progress.leaders) {
      @is_owed(rank, old progress.leaders)
        and every at in 0..branches.size { not is_led_by(rank, description, branches, at) }
    }
  }

  covers = branches.map(branch => branch.cover)
  prove every at, own in covers { own.is_out_of(prefix.scope.total) } by {
    @count_in_scope(prefix, branches[at])
  }

  // A lookup is slow to make, so it waits for the first sparse branch that's still promising.
  var saved_lookup: Lookup? = none
  for at, branch in branches {
    invariant if saved_lookup is some(saved) { is_lookup_of(saved, branches, prefix.scope) }
    invariant every rank: Rank {
      if @is_owed(rank, progress.leaders) {
        @is_owed(rank, old progress.leaders)
          and every done in 0..at { not is_led_by(rank, description, branches, done) }
      }
    }

    prove every rank: Rank {
      if @is_listable(rank) and is_led_by(rank, description, branches, at) {
        @is_within(rank, branch.node)
      }
    } by {
      @longer_is_within(rank, branch.node, description + [branch.condition])
    }

    if not @is_promising(branch.node, progress.leaders) { continue }
    longer = @extend(prefix, branch)
    if branch.cover.is_sparse() {
      var lookup = saved_lookup.take() else Lookup.of(covers, prefix.scope.total)
      @refine_sparse(longer, branches, at, edit lookup, edit progress)
      saved_lookup = lookup
    } else {
      @refine_dense(longer, branches, at, edit progress)
    }
  }
}

// Adds a branch's condition to a prefix, within the same scope.
fn Search.extend(self, prefix: Prefix, branch: Branch) -> Prefix {
  proved require @is_prefix(prefix) and @is_branch(branch, prefix.description, prefix.scope)
  claim @is_prefix(result) and identical(result.scope, prefix.scope)
  claim identical(result.description, prefix.description + [branch.condition])

  cover = prefix.cover.intersection(branch.cover)
  proof @scope_holds_longer(prefix.scope, prefix.description, branch.condition)
  description = prefix.description + [branch.condition]
  Prefix { description, node: branch.node, scope: prefix.scope, cover }
}

// Refines a prefix that ends with the dense branch at `at`, by the later dense branches.
fn Search.refine_dense(
  self,
  prefix: Prefix,
  branches: [Branch],
  at: Size,
  edit progress: Progress,
) {
  decreases (@criteria.max_conditions - prefix.description.size, 2)
  proved require @can_refine(prefix, branches, at) and @are_sound(progress.leaders)
  proved require not branches[at].cover.is_sparse()
  claim @has_tried(prefix, branches, at, old progress.leaders, progress.leaders)

  candidates = branches[at + 1..].filter(other => not other.cover.is_sparse())

  // allow(deep-input): each level adds a condition, and the caller limits those.
  @refine(prefix, candidates, edit progress)
}

// Refines a prefix that ends with the sparse branch at `at`, by the later sparse branches and by
// all the dense ones, in a scope that has only its records. From another branch, each of those
// descriptions would be far slower to count.
fn Search.refine_sparse(
  self,
  prefix: Prefix,
  branches: [Branch],
  at: Size,
  edit lookup: Lookup,
  edit progress: Progress,
) {
  decreases (@criteria.max_conditions - prefix.description.size, 2)
  proved require @can_refine(prefix, branches, at) and @are_sound(progress.leaders)
  proved require branches[at].cover.is_sparse() and is_lookup_of(lookup, branches, prefix.scope)
  claim @has_tried(prefix, branches, at, old progress.leaders, progress.leaders)
  claim is_lookup_of(lookup, branches, prefix.scope)

  group = prefix.cover.lists() else panic("an intersection with a sparse cover is sparse")
  inner = @in_own_scope(prefix, group)
  hits = @fewest_hits(prefix.node, progress.leaders)
  minimum = MinCounts { size: @criteria.min_size, hits }
  locals = lookup.dense_within(group) + lookup.sparse_within(group, at, minimum)
  prove every local in locals {
    local.position < branches.size
      and local.position != at
      and @is_cover_in(inner.scope, local.cover, [branches[local.position].condition])
  }

  prove every rank: Rank {
    every other, added in branches {
      if @is_owed(rank, progress.leaders)
          and adds_later_branches(rank, prefix.description, branches, at)
          and rank.description.has(added.condition)
          and goes_before(branches, at, other) {
        has_position(locals, other)
      }
    }
  } by {
    @longer_is_within(rank, prefix.node, prefix.description)
    @lists_share_enough(rank, prefix, group, added, minimum)
  }

  candidates = locals.map(local => Branch { ..branches[local.position], cover: local.cover })

  // allow(deep-input): each level adds a condition, and the caller limits those.
  @refine(inner, candidates, edit progress)
}

// Returns the same prefix in a scope of just its own records, which `group` lists.
fn Search.in_own_scope(self, prefix: Prefix, group: RecordLists) -> Prefix {
  proved require @is_prefix(prefix) and lists_cover(group, prefix.cover)
  claim @is_prefix(result) and identical(result.description, prefix.description)
  claim group.are_out_of(prefix.scope.total) and is_narrowed(result.scope, prefix.scope, group)

  scope = Scope {
    total: Counts { hits: group.hits.size, misses: group.misses.size },
    hits: proof_only(group.hits.map(hit => prefix.scope.hits[hit])),
    misses: proof_only(group.misses.map(miss => prefix.scope.misses[miss])),
  }

  cover = Cover.everything(scope.total)
  proof @inner_scope_holds_all(scope, prefix, group, cover)
  Prefix { description: prefix.description, node: prefix.node, scope, cover }
}

// Adds a candidate to a prefix, and offers that description to the leaders. Returns none if nothing
// that has all its conditions is worth trying.
fn Search.try_adding(self, prefix: Prefix, candidate: Branch, edit progress: Progress) -> Branch? {
  spec description = prefix.description
  proved require @is_prefix(prefix) and description.size < @criteria.max_conditions
  proved require @is_candidate(candidate, description, prefix.scope)
  proved require @are_sound(progress.leaders)
  claim @are_sound(progress.leaders)
  claim if result is some(branch) {
    branch.condition == candidate.condition and @is_branch(branch, description, prefix.scope)
  }

  claim every rank: Rank {
    if @is_owed(rank, progress.leaders) { @is_owed(rank, old progress.leaders) }
  }

  claim every rank: Rank {
    if @is_owed(rank, progress.leaders)
        and is_subset(description + [candidate.condition], rank.description) {
      result is not none and is_shorter(description + [candidate.condition], rank.description)
    }
  }

  sibling = candidate.node
  to_beat = max(prefix.node.to_beat, sibling.to_beat)
  added = candidate.cover

  spec extended = description + [candidate.condition]
  proof @count_in_scope(prefix, candidate)
  proof @extending_narrows(prefix, candidate)

  // Counting is the slow part, so each count starts as an upper limit, and the bound is tried
  // before either is made exact.
  var counts = Counts {
    hits: min(prefix.node.counts.hits, sibling.counts.hits),
    misses: min(prefix.node.counts.misses, sibling.counts.misses),
  }

  if not @is_promising(Node { counts, to_beat }, progress.leaders) { return none }
  counts.hits = prefix.cover.hits.count_shared(added.hits)
  if not @is_promising(Node { counts, to_beat }, progress.leaders) { return none }
  counts.misses = prefix.cover.misses.count_shared(added.misses)

  progress.scored += 1
  if counts.size() < @criteria.min_size { return none }
  proof @useless_is_never_listed(
    description, candidate.condition, prefix.node.counts, sibling.counts, counts,
  )
  if @is_useless(prefix.node.counts, counts) or @is_useless(sibling.counts, counts) { return none }

  score = @scoring.score(counts)
  prove score == @score_of(extended)
  proof @longer_scores_more(extended)

  // A group that's outside the limits still has a branch, since a part of it may be within them.
  if score > to_beat
      and progress.leaders.could_admit(score)
      and @criteria.limits.allow(counts.hits, counts.size()) {
    longer = (prefix.description + [candidate.condition]).sorted()
    proof @listable_when_it_beats_shorter(extended, longer)
    if @beats_shorter(score, @everything, longer, prefix.description.size, proof_only([])) {
      leader = Leader { score, size: counts.size(), description: longer }
      prove @is_listable(leader.rank())
      progress.leaders.offer(leader)
    }
  }

  Branch { ..candidate, node: Node { counts, to_beat: max(to_beat, score) } }
}

// Says whether some part of a group could both join the leaders and score more than to_beat.
fn Search.is_promising(self, node: Node, leaders: Leaders) -> Bool {
  claim every rank: Rank {
    if @is_owed(rank, leaders) and @is_within(rank, node) { result }
  } by {
    if @is_owed(rank, leaders) and @is_within(rank, node) { @bound_holds(rank, node.counts) }
  }

  @scoring.best_within(node.counts, @criteria.min_size) is some(bound)
    and bound > node.to_beat
    and leaders.could_admit(bound)
}

// Returns the fewest hits that a part of a group needs to be promising.
fn Search.fewest_hits(self, node: Node, leaders: Leaders) -> Size {
  claim every rank: Rank {
    if @is_owed(rank, leaders) and @is_within(rank, node) {
      @count(rank.description, true) >= result
    }
  }

  var low: Size = 0, high = node.counts.hits
  while low < high {
    decreases high - low

    hits = (low + high) / 2
    part = Node { ..node, counts: Counts { ..node.counts, hits } }
    if @is_promising(part, leaders) { high = hits } else { low = hits + 1 }
  }

  low
}

// Says whether a condition removed only records that were helping the score. Whatever is added
// later, the description will then score at least as well without that condition.
fn Search.is_useless(self, without: Counts, narrowed: Counts) -> Bool {
  claim if result { @drops_only_help(without, narrowed) }

  match @criteria.direction {
    :higher => narrowed.misses == without.misses
    :lower => narrowed.hits == without.hits
    :either => narrowed == without
  }
}

// Says whether a score beats each description that narrows `base` by up to `room` of these
// conditions. `chosen` is the description that `base` covers.
fn Search.beats_shorter(
  self,
  score: i128,
  base: Cover,
  conditions: [Size],
  room: Size,
  chosen: ProofOnly<List<Size>>,
) -> Bool {
  decreases room
  proved require @is_cover_of(base, chosen)
  proved require every condition in conditions { condition < @covers.size }
  claim result == @beats(score, chosen, conditions, room)

  if room == 0 { return true }
  for at, condition in conditions {
    invariant @beats(score, chosen, conditions, room)
      == @beats(score, chosen, conditions[at..], room)

    proof @count_added(base, chosen, condition)
    if @scoring.score(base.count_shared(@covers[condition])) >= score { return false }
    rest = conditions[at + 1..]
    if room == 1 or rest.is_empty() { continue }

    narrower = base.intersection(@covers[condition])
    proof @narrow_cover(base, chosen, condition, narrower)

    // allow(deep-input): each level adds a condition, and the caller limits those.
    if not @beats_shorter(score, narrower, rest, room - 1, proof_only(chosen + [condition])) {
      return false
    }
  }

  true
}
