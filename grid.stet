// Some large sets, stored record by record. Finding which of them have a few scattered records then
// takes one read of memory for every 64 sets, and not one for each. lookup.stet keeps the dense
// covers here.

import ./selection { Selection, has_bit, with_bit }

// Each block has a word for each record, with a bit for each of 64 sets.
pub type Grid {
  pub readonly sets: ProofOnly<List<Selection>>,
  pub readonly total: Size,
  set_count: Size,
  blocks: List<List<u64>>,
}
  claim @set_count == @sets.size and @blocks.size == (@set_count + 63) / 64
  claim every at, block in @blocks {
    is_block_of(block, @sets[64 * at..min(64 * at + 64, @set_count)], @total)
  }

spec fn is_block_of(block: [u64], sets: [Selection], total: Int) -> Bool {
  total <= block.size and every at, set in sets {
    every record in 0..total { has_bit(block[record], at) == set.picks(record) }
  }
}

// Says whether `part` picks the positions of just those records that `whole` does.
pub spec fn is_part_of(part: Selection, whole: Selection, records: [Int]) -> Bool {
  part.total == records.size
    and every at, record in records { part.picks(at) == whole.picks(record) }
}

pub fn Grid.of(sets: [Selection], total: Size) -> Grid {
  proved require every set in sets { set.total == total }
  claim identical(result.sets, sets) and result.total == total

  blocks = List.filled_by((sets.size + 63) / 64, at => {
    block_of(sets[64 * at..min(64 * at + 64, sets.size)], total)
  })

  Grid { sets: proof_only(sets), total, set_count: sets.size, blocks }
}

// Returns each set as it is among these records, which are numbered by their positions.
pub fn Grid.among(self, records: [Size]) -> List<Selection> {
  proved require every record in records { record < @total }
  claim result.size == @sets.size
  claim every at, part in result { is_part_of(part, @sets[at], records) }

  var parts = List<Selection>()
  for done, block in @blocks {
    invariant parts.size == min(64 * done, @set_count)

    words = records.map(record => block[record])
    parts.append(sets_of(words, min(64, @set_count - 64 * done)))
  }

  parts
}

fn block_of(sets: [Selection], total: Size) -> List<u64> {
  proved require sets.size <= 64 and every set in sets { set.total == total }
  claim is_block_of(result, sets, total)

  var block = List<u64>()
  for index in 0..(total + 63) / 64 {
    invariant block.size == 64 * index and is_block_of(block, sets, 64 * index)

    block.extend(transposed(sets.map(set => set.words[index])))
  }

  block
}

// This undoes block_of.
fn sets_of(block: [u64], count: Size) -> List<Selection> {
  proved require count <= 64
  claim result.size == count and every set in result { set.total == block.size }
  claim is_block_of(block, result, block.size)

  squares = List.filled_by((block.size + 63) / 64, index => {
    transposed(block[64 * index..min(64 * index + 64, block.size)])
  })

  List.filled_by(count, at => Selection.of_words(block.size, squares.map(square => square[at])))
}

// Swaps the rows and columns of a square of bits. Any rows that are lacking count as 0.
simd fn transposed(rows: [u64]) -> [u64; 64] {
  require rows.size <= 64
  claim every column in 0..64 {
    every at in 0..64 {
      has_bit(result[column], at) == (at < rows.size and has_bit(rows[at], column))
    }
  }

  var columns = [u64(0); 64]
  for at, row in rows {
    for column in 0..64 {
      columns[column] = with_bit(columns[column], at, ((row >> column) & 1) == 1)
    }
  }

  columns
}
