// Cuts many covers down to the records of one small group. Counting within that group then takes
// time for its own records, and not for all of them.

import ./cover { Cover, RecordLists }
import ./grid { Grid }
import ./members { Members, is_ascending }
import ./inverted_index { InvertedIndex, list_at, lists_shared }
import ./score { Counts }
import ./selection { Selection }

// `dense` has the positions of the dense covers, and the grids have their records. The inverted
// indexes have a set for every cover, which is empty unless the cover is sparse.
pub type Lookup {
  pub readonly covers: ProofOnly<List<Cover>>,
  pub readonly total: Counts,
  dense: List<Size>,
  dense_hits: Grid,
  dense_misses: Grid,
  sparse_hits: InvertedIndex,
  sparse_misses: InvertedIndex,
}
  claim is_ascending(@dense) and every at in @dense { at < @covers.size }
  claim every at, cover in @covers {
    (any position in @dense { position == at }) == not cover.is_sparse()
  }
  claim @dense_hits.total == @total.hits and @dense_misses.total == @total.misses
  claim @sparse_hits.total == @total.hits and @sparse_misses.total == @total.misses
  claim @dense_hits.sets.size == @dense.size and @dense_misses.sets.size == @dense.size
  claim @sparse_hits.sets.size == @covers.size and @sparse_misses.sets.size == @covers.size
  claim every at, position in @dense {
    are_bits_of(@dense_hits.sets[at], @covers[position].hits, @total.hits)
      and are_bits_of(@dense_misses.sets[at], @covers[position].misses, @total.misses)
  }

  claim every at, cover in @covers {
    are_lists_of(@sparse_hits.sets[at], @sparse_misses.sets[at], cover)
  }

spec fn are_bits_of(bits: Selection, members: Members, total: Int) -> Bool {
  every record in 0..total { bits.picks(record) == members.has(record) }
}

spec fn are_lists_of(hits: [Size], misses: [Size], cover: Cover) -> Bool {
  if cover.hits is :sparse(own_hits) and cover.misses is :sparse(own_misses) {
    hits == own_hits and misses == own_misses
  } else {
    hits.is_empty() and misses.is_empty()
  }
}

// The cover at a position, cut down to a group. It numbers the records by their places in the
// group's lists.
pub data LocalCover { position: Size, cover: Cover }

// How many records a local cover needs to be of any use, and how many of them have to be hits.
pub data MinCounts { size: Size, hits: Size }

pub fn Lookup.of(covers: [read Cover], total: Counts) -> Lookup {
  proved require every cover in covers { cover.is_out_of(total) }
  claim identical(result.covers, covers) and result.total == total

  dense = List.filled_by(covers.size, at => Size(at)).filter(at => not covers[at].is_sparse())
  Lookup {
    covers: proof_only(covers),
    total,
    dense_hits: Grid.of(dense.map(at => covers[at].hits.bits(total.hits)), total.hits),
    dense_misses: Grid.of(dense.map(at => covers[at].misses.bits(total.misses)), total.misses),
    sparse_hits: InvertedIndex.of(covers.map(cover => cover.lists()?.hits else []), total.hits),
    sparse_misses: InvertedIndex.of(
      covers.map(cover => cover.lists()?.misses else []),
      total.misses,
    ),
    dense,
  }
}

// Cuts each dense cover down to a group.
pub fn Lookup.dense_within(self, group: RecordLists) -> List<LocalCover> {
  proved require group.are_out_of(@total)
  claim result.all_distinct(local => local.position)
  claim every local in result {
    @has_local(local, group) and not @covers[local.position].is_sparse()
  }

  claim every at, cover in @covers {
    if not cover.is_sparse() { has_position(result, at) }
  }

  (hits, misses) = (@dense_hits.among(group.hits), @dense_misses.among(group.misses))
  List.filled_by(@dense.size, at => {
    LocalCover {
      position: @dense[at],
      cover: Cover { hits: :dense(hits[at]), misses: :dense(misses[at]) },
    }
  })
}

// Cuts down each sparse cover after `after` that has enough of the group's records, and at least
// one. They're in order, so that the records' order changes nothing.
pub fn Lookup.sparse_within(
  edit self,
  group: RecordLists,
  after: Size,
  minimum: MinCounts,
) -> List<LocalCover> {
  proved require group.are_out_of(@total)
  claim identical(@covers, old @covers) and @total == old @total
  claim result.all_distinct(local => local.position)
  claim every local in result {
    @has_local(local, group) and local.position > after and @covers[local.position].is_sparse()
  }

  claim every at, cover in @covers {
    if at > after and cover.is_sparse() and has_enough(cover, group, minimum) {
      has_position(result, at)
    }
  }

  hits = @sparse_hits.sharing(group.hits, after)

  // Hits are usually few, so this often saves most of the work.
  if minimum.hits > 0 and hits.all((_, shared) => shared.size < minimum.hits) { return [] }
  misses = @sparse_misses.sharing(group.misses, after)
  positions = positions_with_enough(hits, misses, minimum)
  locals = positions.map(position => {
    (own_hits, own_misses) = (list_at(hits, position), list_at(misses, position))
    LocalCover {
      position,
      cover: Cover { hits: :sparse(copy own_hits), misses: :sparse(copy own_misses) },
    }
  })

  prove every at, cover in @covers {
    if at > after and cover.is_sparse() and has_enough(cover, group, minimum) { positions.has(at) }
  } by {
    prove list_at(hits, at).size == group.hits.count(record => cover.hits.has(record))
    prove list_at(misses, at).size == group.misses.count(record => cover.misses.has(record))
  }

  locals
}

fn positions_with_enough(
  hits: Map<Size, List<Size>>,
  misses: Map<Size, List<Size>>,
  minimum: MinCounts,
) -> List<Size> {
  claim is_ascending(result)
  claim every position: Size {
    result.has(position)
      == ((hits.has(position) or misses.has(position))
        and minimum.is_met_by(list_at(hits, position).size, list_at(misses, position).size))
  }

  met = hits.keys() + misses.keys().filter(position => not hits.has(position))
  prove met.all_distinct(position => position)
  met
    .filter(
      position => minimum.is_met_by(list_at(hits, position).size, list_at(misses, position).size)
    )
    .sorted()
}

fn MinCounts.is_met_by(self, hits: Size, misses: Size) -> Bool {
  hits >= @hits and hits + misses >= @size
}

// The claims are written in these terms.

pub spec fn is_cut_from(local: Members, whole: Members, records: [Int]) -> Bool {
  local.is_out_of(records.size)
    and every at, record in records { local.has(at) == whole.has(record) }
}

pub spec fn Lookup.has_local(self, local: LocalCover, group: RecordLists) -> Bool {
  local.position < @covers.size
    and is_cut_from(local.cover.hits, @covers[local.position].hits, group.hits)
    and is_cut_from(local.cover.misses, @covers[local.position].misses, group.misses)
}

pub spec fn has_position(locals: [LocalCover], position: Int) -> Bool {
  any local in locals { local.position == position }
}

pub spec fn has_enough(cover: Cover, group: RecordLists, minimum: MinCounts) -> Bool {
  hits = group.hits.count(record => cover.hits.has(record))
  hits >= minimum.hits
    and hits + group.misses.count(record => cover.misses.has(record)) >= max(minimum.size, 1)
}
