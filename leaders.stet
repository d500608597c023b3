// The best descriptions that have been found so far.

part proofs/leaders

// A description is its conditions' positions in the index, in ascending order. `size` is how many
// records fit it.
pub data Leader { score: i128, size: Int, description: List<Size> }

// The list is best first.
pub type Leaders { pub readonly room: Size, pub readonly list: List<Leader> }
  claim @list.size <= @room
  claim every j in 0..@list.size {
    every i in 0..j { outranks(@list[i].rank(), @list[j].rank()) }
  }

// A leader as proofs see it, or a description that could be one.
pub spec data Rank { score: Int, size: Int, description: List<Int> }

pub spec fn Leader.rank(self) -> Rank {
  Rank { score: @score, size: @size, description: @description }
}

pub spec fn outranks(a: Rank, b: Rank) -> Bool {
  opaque
  if a.score != b.score { return a.score > b.score }
  if a.description.size != b.description.size { return a.description.size < b.description.size }
  if a.size != b.size { return a.size < b.size }
  any at in 0..a.description.size {
    a.description[..at] == b.description[..at] and a.description[at] < b.description[at]
  }
}

// Says whether there's no need to offer this: it's a leader, or better ones have all the places.
pub spec fn Leaders.settles(self, rank: Rank) -> Bool {
  opaque
  (any leader in @list { leader.rank() == rank })
    or (@list.size == @room and every leader in @list { outranks(leader.rank(), rank) })
}

pub fn Leaders.new(room: Size) -> Leaders { Leaders { room, list: [] } }

// A score that equals the last leader's may still win the tie.
pub fn Leaders.could_admit(self, score: i128) -> Bool {
  claim every rank: Rank {
    if not result and rank.score <= score { @settles(rank) }
  }

  @list.size < @room or (@list.last() is some(last) and score >= last.score)
}

// Offering a leader again changes nothing.
pub fn Leaders.offer(edit self, take leader: Leader) {
  claim @room == old @room
  claim every kept in @list { kept == leader or (old @list).has(kept) }
  claim @settles(leader.rank())
  claim every rank: Rank {
    if (old self).settles(rank) { @settles(rank) }
  }

  place = @list.partition_point(other => ranks_before(other, leader))
  if @list.get(place) is some(other) and other == leader { return }
  @list.insert(place, leader)
  @list.truncate(@room)
}

// No two descriptions rank alike, so the order in which they're found doesn't matter.
fn ranks_before(a: Leader, b: Leader) -> Bool {
  claim result == outranks(a.rank(), b.rank())

  if a.score != b.score { return a.score > b.score }
  if a.description.size != b.description.size { return a.description.size < b.description.size }
  if a.size != b.size { return a.size < b.size }
  a.description < b.description
}
