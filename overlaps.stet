// Finds the records that a group shares with each of many small sets, by looking up the group's
// records. Comparing it with each set would take time for every pair of ids, though few pairs meet.

import ./members { is_ascending }

// `sets_of` lists the sets that have each record. It's large, and may never be needed, so it's
// empty until it is. `found` is scratch space, with a list for each set.
pub type Overlaps {
  pub readonly sets: List<[Size]>,
  pub readonly total: Size,
  sets_of: List<List<Size>>,
  found: List<List<Size>>,
}
  claim every set in @sets {
    is_ascending(set) and every record in set { record < @total }
  }
  claim @sets_of.is_empty() or (@sets_of.size == @total and is_inverse(@sets_of, @sets))
  claim @found.size == @sets.size and every list in @found { list.is_empty() }

spec fn is_inverse(sets_of: [List<Size>], sets: [[Size]]) -> Bool {
  every record, own in sets_of {
    is_ascending(own)
      and (every set in own { set < sets.size })
      and every set, records in sets { own.has(set) == records.has(record) }
  }
}

// The positions of those records that a set has.
pub spec fn positions_in(set: [Int], records: [Int]) -> [Int] {
  range_list(0, records.size).filter(at => set.has(records[at]))
}

pub fn Overlaps.of(take sets: List<[Size]>, total: Size) -> Overlaps {
  proved require every set in sets {
    is_ascending(set) and every record in set { record < total }
  }

  claim identical(result.sets, old sets) and result.total == total

  found = List.filled(sets.size, List<Size>())
  Overlaps { sets, total, sets_of: [], found }
}

// For each set after `after` that has any of these records, returns their positions.
pub fn Overlaps.sharing(edit self, records: [Size], after: Size) -> Map<Size, List<Size>> {
  proved require every record in records { record < @total }
  claim identical(@sets, old @sets) and @total == old @total
  claim every set, _ in result { after < set < @sets.size and not @sets[set].is_empty() }
  claim every set in after + 1..@sets.size {
    list_at(result, set) == positions_in(@sets[set], records)
  }

  if @sets_of.is_empty() { @sets_of = inverted(@sets, @total) }

  // The lists are scattered in memory, so they're found first, and fetched ahead of their turn.
  lists = records.map(record => @sets_of[record][..])
  var met = List<Size>()
  for at, sets in lists {
    if lists.get(at + 16) is some(later) { later.prefetch(later.size - 1) }
    for set in reverse sets {
      if set <= after { break }
      if @found[set].is_empty() { met.push(set) }
      @found[set].push(at)
    }
  }

  var shared = Map<Size, List<Size>>()
  for set in met {
    shared[set] = copy @found[set]
    @found[set].clear()
  }

  shared
}

// A set that's left out of what `sharing` returns has none of the records.
pub fn list_at(shared: Map<Size, List<Size>>, set: Size) -> [Size] { shared.get(set) else [] }

fn inverted(sets: [[Size]], total: Size) -> List<List<Size>> {
  proved require every set in sets {
    is_ascending(set) and every record in set { record < total }
  }

  claim result.size == total and is_inverse(result, sets)

  var sets_of = List.filled(total, List<Size>())
  for set, records in sets {
    for record in records { sets_of[record].push(set) }
  }

  sets_of
}
