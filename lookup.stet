// Cuts many covers down to the records of one small group. Counting within that group then takes
// time for its own records, and not for all of them.

import ./cover { Cover, Lists }
import ./grid { Grid }
import ./members { Members, is_ascending }
import ./overlaps { Overlaps, list_at, lists_shared }
import ./score { Counts }
import ./selection { Selection }

// `dense` has the positions of the covers that are dense, and the grids have their records.
pub type Lookup {
  pub readonly covers: ProofOnly<List<Cover>>,
  pub readonly total: Counts,
  dense: List<Size>,
  dense_hits: Grid,
  dense_misses: Grid,
  sparse_hits: Overlaps,
  sparse_misses: Overlaps,
}
  claim is_ascending(@dense) and every at in @dense { at < @covers.size }
  claim every at, cover in @covers {
    (any position in @dense { position == at }) == not cover.is_sparse()
  }
  claim @dense_hits.total == @total.hits and @dense_misses.total == @total.misses
  claim @sparse_hits.total == @total.hits and @sparse_misses.total == @total.misses
  claim @dense_hits.sets.size == @dense.size and @dense_misses.sets.size == @dense.size
  claim @sparse_hits.sets.size == @covers.size and @sparse_misses.sets.size == @covers.size
  claim every at, position in @dense {
    are_bits_of(@dense_hits.sets[at], @covers[position].hits, @total.hits)
      and are_bits_of(@dense_misses.sets[at], @covers[position].misses, @total.misses)
  }

  claim every at, cover in @covers {
    are_lists_of(@sparse_hits.sets[at], @sparse_misses.sets[at], cover)
  }

spec fn are_bits_of(bits: Selection, members: Members, total: Int) -> Bool {
  every record in 0..total { bits.picks(record) == members.has(record) }
}

spec fn are_lists_of(hits: [Size], misses: [Size], cover: Cover) -> Bool {
  if cover.hits is :sparse(own_hits) and cover.misses is :sparse(own_misses) {
    hits == own_hits and misses == own_misses
  } else {
    hits.is_empty() and misses.is_empty()
  }
}

// What the cover at a position has of a group, whose records are numbered by their positions.
pub data Part { position: Size, cover: Cover }

// How many records a part needs to be of any use, and how many of them have to be hits.
pub data Least { size: Size, hits: Size }

pub fn Lookup.of(covers: [read Cover], total: Counts) -> Lookup {
  proved require every cover in covers { cover.is_out_of(total) }
  claim identical(result.covers, covers) and result.total == total

  dense = List.filled_by(covers.size, at => Size(at)).filter(at => not covers[at].is_sparse())
  Lookup {
    covers: proof_only(covers),
    total,
    dense_hits: Grid.of(dense.map(at => covers[at].hits.bits(total.hits)), total.hits),
    dense_misses: Grid.of(dense.map(at => covers[at].misses.bits(total.misses)), total.misses),
    sparse_hits: Overlaps.of(covers.map(cover => cover.lists()?.hits else []), total.hits),
    sparse_misses: Overlaps.of(covers.map(cover => cover.lists()?.misses else []), total.misses),
    dense,
  }
}

// Returns a part for each cover that's dense.
pub fn Lookup.dense_parts(self, group: Lists) -> List<Part> {
  proved require group.are_out_of(@total)
  claim result.all_distinct(part => part.position)
  claim every part in result {
    @has_part(part, group) and not @covers[part.position].is_sparse()
  }

  claim every at, cover in @covers {
    if not cover.is_sparse() { has_position(result, at) }
  }

  (hits, misses) = (@dense_hits.among(group.hits), @dense_misses.among(group.misses))
  List.filled_by(@dense.size, at => {
    Part {
      position: @dense[at],
      cover: Cover { hits: :dense(hits[at]), misses: :dense(misses[at]) },
    }
  })
}

// Returns a part for each sparse cover after `after` that has enough of the group's records, and at
// least one. They're in order, so that the records' order changes nothing.
pub fn Lookup.sparse_parts(edit self, group: Lists, after: Size, least: Least) -> List<Part> {
  proved require group.are_out_of(@total)
  claim identical(@covers, old @covers) and @total == old @total
  claim result.all_distinct(part => part.position)
  claim every part in result {
    @has_part(part, group) and part.position > after and @covers[part.position].is_sparse()
  }

  claim every at, cover in @covers {
    if at > after and cover.is_sparse() and has_enough(cover, group, least) {
      has_position(result, at)
    }
  }

  hits = @sparse_hits.sharing(group.hits, after)

  // Hits are usually few, so this often saves most of the work.
  if least.hits > 0 and hits.all((_, shared) => shared.size < least.hits) { return [] }
  misses = @sparse_misses.sharing(group.misses, after)
  positions = positions_with_enough(hits, misses, least)
  parts = positions.map(position => {
    (own_hits, own_misses) = (list_at(hits, position), list_at(misses, position))
    Part {
      position,
      cover: Cover { hits: :sparse(copy own_hits), misses: :sparse(copy own_misses) },
    }
  })

  prove every at, cover in @covers {
    if at > after and cover.is_sparse() and has_enough(cover, group, least) { positions.has(at) }
  } by {
    prove list_at(hits, at).size == group.hits.count(record => cover.hits.has(record))
    prove list_at(misses, at).size == group.misses.count(record => cover.misses.has(record))
  }

  parts
}

fn positions_with_enough(
  hits: Map<Size, List<Size>>,
  misses: Map<Size, List<Size>>,
  least: Least,
) -> List<Size> {
  claim is_ascending(result)
  claim every position: Size {
    result.has(position)
      == ((hits.has(position) or misses.has(position))
        and least.is_met_by(list_at(hits, position).size, list_at(misses, position).size))
  }

  met = hits.keys() + misses.keys().filter(position => not hits.has(position))
  prove met.all_distinct(position => position)
  met
    .filter(
      position => least.is_met_by(list_at(hits, position).size, list_at(misses, position).size)
    )
    .sorted()
}

fn Least.is_met_by(self, hits: Size, misses: Size) -> Bool {
  hits >= @hits and hits + misses >= @size
}

// The claims are written in these terms.

pub spec fn is_cut_from(part: Members, whole: Members, records: [Int]) -> Bool {
  part.is_out_of(records.size) and every at, record in records { part.has(at) == whole.has(record) }
}

pub spec fn Lookup.has_part(self, part: Part, group: Lists) -> Bool {
  part.position < @covers.size
    and is_cut_from(part.cover.hits, @covers[part.position].hits, group.hits)
    and is_cut_from(part.cover.misses, @covers[part.position].misses, group.misses)
}

pub spec fn has_position(parts: [Part], position: Int) -> Bool {
  any part in parts { part.position == position }
}

pub spec fn has_enough(cover: Cover, group: Lists, least: Least) -> Bool {
  hits = group.hits.count(record => cover.hits.has(record))
  hits >= least.hits
    and hits + group.misses.count(record => cover.misses.has(record)) >= max(least.size, 1)
}
