// Searches combinations of conditions, depth first, for the best descriptions. It skips a branch
// when the best that any part of its group could score wouldn't get that part listed.

import ./condition { Condition }
import ./cover { Cover, Index }
import ./dataset { Dataset }
import ./leaders { Leader, Leaders }
import ./score { Counts, Direction, Scoring }

pub data Options { min_size: Size, top: Size, max_conditions: Size, direction: Direction }

// The descriptions are best first. `scored` counts all that were scored on the way.
pub data Found { descriptions: List<List<Condition>>, scored: Size }

type Search { options: Options, scoring: Scoring, covers: [Cover], everything: Cover }

type Progress { leaders: Leaders, scored: Size = 0 }

// What's known of a description. to_beat is the best score seen for it or for a shorter one made
// from its conditions. That leaves some shorter ones out, so it's enough to prune by, but not to
// list by.
data Node { counts: Counts, to_beat: i128 }

// A condition, and the node that adding it led to.
data Branch { condition: Size, node: Node }

pub fn run(dataset: Dataset, options: Options) -> Found {
  index = Index.of(dataset, options.min_size)
  search = Search {
    options,
    scoring: Scoring { overall: index.overall, direction: options.direction },
    covers: index.covers,
    everything: Cover.everything(index.overall),
  }

  var progress = Progress { leaders: Leaders.new(options.top) }
  root = Node { counts: index.overall, to_beat: 0 }
  candidates = List.filled_by(index.covers.size, condition => Branch { condition, node: root })
  search.refine([], root, search.everything, candidates, edit progress)
  Found {
    descriptions: progress.leaders.list.map(
      leader => leader.description.map(at => index.conditions[at])
    ),
    scored: progress.scored,
  }
}

// Tries the descriptions that add some of the candidates to this one. A candidate's node is a
// sibling of this one: it has the candidate's condition in place of this description's last.
fn Search.refine(
  self,
  description: [Size],
  node: Node,
  cover: Cover,
  candidates: [Branch],
  edit progress: Progress,
) {
  decreases @options.max_conditions - description.size

  if description.size >= @options.max_conditions { return }
  var branches = List<Branch>()
  for candidate in candidates {
    if @try_adding(description, node, cover, candidate, edit progress) is some(branch) {
      branches.push(branch)
    }
  }

  if description.size + 1 == @options.max_conditions { return }

  // Following the best first raises the leaders' scores early, which prunes more of the rest.
  branches.retain(branch => @is_promising(branch.node, progress.leaders))
  branches.sort_by(branch => -@scoring.score(branch.node.counts))
  for at, branch in branches {
    if not @is_promising(branch.node, progress.leaders) { continue }
    narrower = cover.intersection(@covers[branch.condition])

    // allow(deep-input): each level adds a condition, and the caller limits those.
    @refine(
      description + [branch.condition],
      branch.node,
      narrower,
      branches[at + 1..],
      edit progress,
    )
  }
}

// Offers the longer description to the leaders. Returns none if nothing that has all its conditions
// is worth trying.
fn Search.try_adding(
  self,
  description: [Size],
  node: Node,
  cover: Cover,
  candidate: Branch,
  edit progress: Progress,
) -> Branch? {
  sibling = candidate.node
  to_beat = max(node.to_beat, sibling.to_beat)
  added = @covers[candidate.condition]

  // Counting is the slow part, so each count starts as an upper limit, and the bound is tried
  // before either is made exact.
  var counts = Counts {
    hits: min(node.counts.hits, sibling.counts.hits),
    misses: min(node.counts.misses, sibling.counts.misses),
  }

  if not @is_promising(Node { counts, to_beat }, progress.leaders) { return none }
  counts.hits = cover.hits.count_shared(added.hits)
  if not @is_promising(Node { counts, to_beat }, progress.leaders) { return none }
  counts.misses = cover.misses.count_shared(added.misses)

  progress.scored += 1
  if counts.size() < @options.min_size { return none }
  if @is_useless(node.counts, counts) or @is_useless(sibling.counts, counts) { return none }

  score = @scoring.score(counts)
  if score > to_beat and progress.leaders.could_admit(score) {
    longer = (description + [candidate.condition]).sorted()
    if @beats_shorter(score, @everything, longer, description.size) {
      progress.leaders.offer(Leader { score, description: longer })
    }
  }

  Branch { condition: candidate.condition, node: Node { counts, to_beat: max(to_beat, score) } }
}

// Says whether some part of a group could both join the leaders and score more than to_beat.
fn Search.is_promising(self, node: Node, leaders: Leaders) -> Bool {
  @scoring.best_within(node.counts, @options.min_size) is some(best)
    and best > node.to_beat
    and leaders.could_admit(best)
}

// Says whether a condition removed only records that were helping the score. Whatever is added
// later, the description will then score at least as well without that condition.
fn Search.is_useless(self, without: Counts, narrowed: Counts) -> Bool {
  match @options.direction {
    :higher => narrowed.misses == without.misses
    :lower => narrowed.hits == without.hits
    :either => narrowed == without
  }
}

// Says whether a score beats each description that narrows `base` by up to `room` of these
// conditions.
fn Search.beats_shorter(self, score: i128, base: Cover, conditions: [Size], room: Size) -> Bool {
  decreases room

  if room == 0 { return true }
  for at, condition in conditions {
    if @scoring.score(base.count_shared(@covers[condition])) >= score { return false }
    rest = conditions[at + 1..]
    if room == 1 or rest.is_empty() { continue }

    // allow(deep-input): each level adds a condition, and the caller limits those.
    if not @beats_shorter(score, base.intersection(@covers[condition]), rest, room - 1) {
      return false
    }
  }

  true
}
