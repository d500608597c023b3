// Finds the small sets that share enough records with a group, by looking up the group's records.
// Comparing it with each set would take time for every pair of ids, though few pairs ever meet.

import ./members { is_ascending }

// Says that the set at this position has this record.
data Entry { record: Int, set: Size }

// A set that's none is too large to list, so it may share records with any group.
pub type Overlaps {
  pub readonly sets: ProofOnly<List<List<Int>?>>,
  unlisted: List<Size>,
  entries: List<Entry>,
}
  claim lists_the_nones(@unlisted, @sets) and has_entries_for(@entries, @sets)
  claim every j in 0..@entries.size {
    every i in 0..j { @entries[i].record <= @entries[j].record }
  }

spec fn lists_the_nones(positions: [Int], sets: [List<Int>?]) -> Bool {
  is_ascending(positions)
    and (every set in positions { 0 <= set < sets.size })
    and every set, listed in sets { positions.has(set) == (listed is none) }
}

spec fn has_entries_for(entries: [Entry], sets: [List<Int>?]) -> Bool {
  (every entry in entries { entry.set < sets.size and sets[entry.set] is not none })
    and every set, listed in sets {
      if listed is some(records) {
        every record in records { has_entry(entries, record, set) }
      }
    }
}

spec fn has_entry(entries: [Entry], record: Int, set: Int) -> Bool {
  any entry in entries { entry.record == record and entry.set == set }
}

pub fn Overlaps.of(sets: [List<Int>?]) -> Overlaps {
  claim identical(result.sets, sets)

  var unlisted = List<Size>(), entries = List<Entry>()
  for set, listed in sets {
    if listed is some(records) {
      entries.append(records.map(record => Entry { record, set }))
    } else {
      unlisted.push(set)
    }
  }

  entries.sort_by_int(entry => entry.record)
  Overlaps { sets: proof_only(sets), unlisted, entries }
}

// Returns the positions after `after` of the sets that may have at least `least` of these records,
// and at least one.
pub fn Overlaps.sharing(self, records: [Int], least: Size, after: Size) -> List<Size> {
  claim is_ascending(result) and every set in result { after < set < @sets.size }
  claim every set in after + 1..@sets.size {
    if @sets[set] is some(own) {
      if records.count(record => own.has(record)) >= max(least, 1) { result.has(set) }
    } else {
      result.has(set)
    }
  }

  shared = @count_shared(records)
  found = @unlisted + shared.keys().filter(set => shared[set] >= least)
  prove found.all_distinct(set => set)
  found.filter(set => set > after).sorted()
}

// Counts the records that each listed set has, and leaves out the sets that have none.
fn Overlaps.count_shared(self, records: [Int]) -> Map<Size, Int> {
  claim @counts_all(result, records)

  var shared = Map<Size, Int>()
  for done, record in records {
    invariant @counts_all(shared, records[..done])

    spec before = shared
    entries = @entries_of(record)
    for at, entry in entries {
      invariant every set, _ in shared { set < @sets.size and @sets[set] is not none }
      invariant every set in 0..@sets.size {
        (shared.get(set) else 0)
          >= min(before.get(set) else 0, done) + Int(has_entry(entries[..at], record, set))
      }

      shared.increment(entry.set)
    }
  }

  shared
}

spec fn Overlaps.counts_all(self, shared: Map<Size, Int>, records: [Int]) -> Bool {
  (every set, _ in shared { set < @sets.size and @sets[set] is not none })
    and every set, listed in @sets {
      if listed is some(own) {
        (shared.get(set) else 0) >= records.count(record => own.has(record))
      }
    }
}

fn Overlaps.entries_of(self, record: Int) -> [Entry] {
  claim every entry in result { @entries.has(entry) }
  claim every entry in @entries {
    if entry.record == record { result.has(entry) }
  }

  rest = @entries[@entries.partition_point(entry => entry.record < record)..]
  rest[..rest.find_where(entry => entry.record > record) else rest.size]
}
