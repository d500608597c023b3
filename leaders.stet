// The best descriptions that have been found so far.

// A description is its conditions' positions in the index, in ascending order.
pub data Leader { score: i128, description: List<Size> }

// The list is best first.
pub type Leaders { room: Size, pub readonly list: List<Leader> }

pub fn Leaders.new(room: Size) -> Leaders { Leaders { room, list: [] } }

// A score that equals the last leader's may still win the tie.
pub fn Leaders.could_admit(self, score: i128) -> Bool {
  @list.size < @room or (@list.last() is some(last) and score >= last.score)
}

pub fn Leaders.offer(edit self, take leader: Leader) {
  place = @list.partition_point(other => ranks_before(other, leader))
  @list.insert(place, leader)
  @list.truncate(@room)
}

// No two descriptions rank alike, so the order in which they're found doesn't matter.
fn ranks_before(a: Leader, b: Leader) -> Bool {
  if a.score != b.score { return a.score > b.score }
  if a.description.size != b.description.size { return a.description.size < b.description.size }
  a.description < b.description
}
