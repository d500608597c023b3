// Searches combinations of conditions, depth first, for the best descriptions.

import ./condition { Condition }
import ./cover { Cover, Index }
import ./dataset { Dataset }
import ./leaders { Leader, Leaders }
import ./score { Direction, Scoring }

pub data Options { min_size: Size, top: Size, max_conditions: Size, direction: Direction }

// The descriptions are best first. `scored` counts all that were scored on the way.
pub data Found { descriptions: List<List<Condition>>, scored: Size }

type Search { options: Options, scoring: Scoring, covers: [Cover], everything: Cover }

type Progress { leaders: Leaders, scored: Size = 0 }

pub fn run(dataset: Dataset, options: Options) -> Found {
  index = Index.of(dataset, options.min_size)
  search = Search {
    options,
    scoring: Scoring { overall: index.overall, direction: options.direction },
    covers: index.covers,
    everything: Cover.everything(index.overall),
  }

  var progress = Progress { leaders: Leaders.new(options.top) }
  search.refine([], search.everything, 0, edit progress)
  Found {
    descriptions: progress.leaders.list.map(
      leader => leader.description.map(at => index.conditions[at])
    ),
    scored: progress.scored,
  }
}

// Tries each description that adds conditions from `first` on to this one.
fn Search.refine(self, description: [Size], cover: Cover, first: Size, edit progress: Progress) {
  if description.size >= @options.max_conditions { return }
  for condition in first..@covers.size {
    counts = cover.count_shared(@covers[condition])
    progress.scored += 1
    if counts.size() < @options.min_size { continue }
    score = @scoring.score(counts)
    longer = description + [condition]
    if score > 0
        and progress.leaders.could_admit(score)
        and @beats_shorter(score, @everything, longer, longer.size - 1) {
      progress.leaders.offer(Leader { score, description: longer })
    }

    @refine(longer, cover.intersection(@covers[condition]), condition + 1, edit progress)
  }
}

// Says whether a score beats each description that narrows `base` by up to `room` of these
// conditions.
fn Search.beats_shorter(self, score: i128, base: Cover, conditions: [Size], room: Size) -> Bool {
  decreases room

  if room == 0 { return true }
  for at, condition in conditions {
    if @scoring.score(base.count_shared(@covers[condition])) >= score { return false }
    rest = conditions[at + 1..]
    if room == 1 or rest.is_empty() { continue }
    if not @beats_shorter(score, base.intersection(@covers[condition]), rest, room - 1) {
      return false
    }
  }

  true
}
