// Cuts many covers down to the records of one small group. Counting within that group then takes
// time for its own records, and not for all of them.

import ./cover { Cover, Lists }
import ./grid { Grid }
import ./members { Members }
import ./overlaps { Overlaps, list_at, positions_in }
import ./score { Counts }

// `common` has the positions of the covers that aren't rare, and the grids have their records.
pub type Lookup {
  pub readonly covers: ProofOnly<List<Cover>>,
  pub readonly total: Counts,
  common: List<Size>,
  common_hits: Grid,
  common_misses: Grid,
  rare_hits: Overlaps,
  rare_misses: Overlaps,
}

// What the cover at a position has of a group, whose records are numbered by their positions.
pub data Part { position: Size, cover: Cover }

// How many records a part needs to be of any use, and how many of them have to be hits.
pub data Least { size: Size, hits: Size }

pub fn Lookup.of(covers: [read Cover], total: Counts) -> Lookup {
  common = List.filled_by(covers.size, at => Size(at)).filter(at => not covers[at].is_rare())
  Lookup {
    covers: proof_only(covers),
    total,
    common_hits: Grid.of(common.map(at => covers[at].hits.bits(total.hits)), total.hits),
    common_misses: Grid.of(common.map(at => covers[at].misses.bits(total.misses)), total.misses),
    rare_hits: Overlaps.of(covers.map(cover => cover.lists()?.hits else []), total.hits),
    rare_misses: Overlaps.of(covers.map(cover => cover.lists()?.misses else []), total.misses),
    common,
  }
}

// Returns a part for each cover that isn't rare.
pub fn Lookup.common_parts(self, group: Lists) -> List<Part> {
  (hits, misses) = (@common_hits.among(group.hits), @common_misses.among(group.misses))
  List.filled_by(@common.size, at => {
    Part {
      position: @common[at],
      cover: Cover { hits: :dense(hits[at]), misses: :dense(misses[at]) },
    }
  })
}

// Returns a part for each rare cover after `after` that has enough of the group's records, and at
// least one. They're in order, so that the records' order changes nothing.
pub fn Lookup.rare_parts(edit self, group: Lists, after: Size, least: Least) -> List<Part> {
  hits = @rare_hits.sharing(group.hits, after)

  // Hits are usually few, so this often saves most of the work.
  if least.hits > 0 and hits.all((_, shared) => shared.size < least.hits) { return [] }
  misses = @rare_misses.sharing(group.misses, after)

  var met = hits.keys() + misses.keys().filter(position => not hits.has(position))
  met.retain(position => {
    hit_count = list_at(hits, position).size
    hit_count >= least.hits and hit_count + list_at(misses, position).size >= least.size
  })

  met.sort()
  met.map(position => Part {
    position,
    cover: Cover {
      hits: :sparse(copy list_at(hits, position)),
      misses: :sparse(copy list_at(misses, position)),
    },
  })
}
