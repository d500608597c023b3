// Many small sets, with a list for each record of the sets that have it. What a group shares with
// each set is then found by looking up the group's records. Comparing it with each set would take
// time for every pair of ids, though few pairs meet. lookup.stet keeps the sparse covers here.

import ./members { is_ascending }

// `sets_of` lists the sets that have each record. It's large, and may never be needed, so it's
// empty until it is. `found` is scratch space, with a list for each set.
pub type InvertedIndex {
  pub readonly sets: List<[Size]>,
  pub readonly total: Size,
  sets_of: List<List<Size>>,
  found: List<List<Size>>,
}
  claim every set in @sets {
    is_ascending(set) and every record in set { record < @total }
  }
  claim @sets_of.is_empty() or (@sets_of.size == @total and is_inverse(@sets_of, @sets))
  claim @found.size == @sets.size and every list in @found { list.is_empty() }

spec fn is_inverse(sets_of: [List<Size>], sets: [[Size]]) -> Bool {
  every record, own in sets_of {
    is_ascending(own)
      and (every set in own { set < sets.size })
      and every set, records in sets { own.has(set) == records.has(record) }
  }
}

// Says whether a list has the positions of just those records that a set has.
pub spec fn lists_shared(list: [Int], set: [Int], records: [Int]) -> Bool {
  is_ascending(list)
    and list.size == records.count(record => set.has(record))
    and (every at in list { 0 <= at < records.size })
    and every at, record in records { list.has(at) == set.has(record) }
}

spec fn lists_the_nonempty(met: [Int], found: [List<Size>]) -> Bool {
  met.all_distinct(set => set)
    and (every set in met { 0 <= set < found.size })
    and every set, list in found { met.has(set) == (list.size > 0) }
}

pub fn InvertedIndex.of(take sets: List<[Size]>, total: Size) -> InvertedIndex {
  proved require every set in sets {
    is_ascending(set) and every record in set { record < total }
  }

  claim identical(result.sets, old sets) and result.total == total

  found = List.filled(sets.size, List<Size>())
  InvertedIndex { sets, total, sets_of: [], found }
}

// For each set after `after` that has any of these records, returns their positions.
pub fn InvertedIndex.sharing(edit self, records: [Size], after: Size) -> Map<Size, List<Size>> {
  proved require every record in records { record < @total }
  claim identical(@sets, old @sets) and @total == old @total
  claim every set, _ in result { after < set < @sets.size and not @sets[set].is_empty() }
  claim every set in after + 1..@sets.size {
    lists_shared(list_at(result, set), @sets[set], records)
  }

  if @sets_of.is_empty() { @sets_of = inverted(@sets, @total) }

  // The lists are scattered in memory, so they're found first, and fetched ahead of their turn.
  lists = records.map(record => @sets_of[record][..])
  var met = List<Size>()
  for at, sets in lists {
    invariant @found.size == @sets.size and lists_the_nonempty(met, @found)
    invariant every set in met { set > after }
    invariant every set in after + 1..@sets.size {
      lists_shared(@found[set], @sets[set], records[..at])
    }

    if lists.get(at + 16) is some(later) { later.prefetch(later.size - 1) }
    add_to_each(at, sets, after, edit @found, edit met)
  }

  spec filled = @found
  var shared = Map<Size, List<Size>>()
  for done, set in met {
    invariant @found.size == filled.size
    invariant every moved, list in shared { met[..done].has(moved) and list == filled[moved] }
    invariant every other, list in @found {
      if met[..done].has(other) {
        shared.has(other) and list.is_empty()
      } else {
        list == filled[other]
      }
    }

    shared[set] = copy @found[set]
    @found[set].clear()
  }

  shared
}

// Adds a position to the list of each of these sets that's after `after`.
fn add_to_each(
  position: Size,
  sets: [Size],
  after: Size,
  edit found: List<List<Size>>,
  edit met: List<Size>,
) {
  proved require is_ascending(sets) and every set in sets { set < found.size }
  proved require lists_the_nonempty(met, found)
  claim found.size == old found.size and lists_the_nonempty(met, found)
  claim every set, list in found {
    list
      == if set > after and sets.has(set) {
        (old found)[set] + [position]
      } else {
        (old found)[set]
      }
  }

  for at, set in reverse sets {
    invariant found.size == old found.size and lists_the_nonempty(met, found)
    invariant every other, list in found {
      list
        == if other > after and sets[at..].has(other) {
          (old found)[other] + [position]
        } else {
          (old found)[other]
        }
    }

    if set <= after { break }
    if found[set].is_empty() { met.push(set) }
    found[set].push(position)
  }
}

// A set that's left out of what `sharing` returns has none of the records.
pub fn list_at(shared: Map<Size, List<Size>>, set: Size) -> [Size] { shared.get(set) else [] }

fn inverted(sets: [[Size]], total: Size) -> List<List<Size>> {
  proved require every set in sets {
    is_ascending(set) and every record in set { record < total }
  }

  claim result.size == total and is_inverse(result, sets)

  var sets_of = List.filled(total, List<Size>())
  for set, records in sets {
    invariant sets_of.size == total and is_inverse(sets_of, sets[..set])

    spec before = sets_of
    for done, record in records {
      invariant sets_of.size == total
      invariant every other, own in sets_of {
        own == if records[..done].has(other) { before[other] + [set] } else { before[other] }
      }

      sets_of[record].push(set)
    }
  }

  sets_of
}
