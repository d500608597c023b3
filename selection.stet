// A set of records, stored as one bit each. Unlike lib/bitset, it has proved counts.

part proofs/selection

// Picks some of the positions in 0..total.
pub type Selection { pub readonly total: Size, pub readonly words: List<u64> }
  claim @words.size == (@total + 63) / 64
  claim every record in @total..64 * @words.size { not has_bit(@words[record / 64], record % 64) }

pub spec fn has_bit(word: u64, at: Int) -> Bool { 0 <= at < 64 and ((word >> at) & 1) == 1 }

pub spec fn Selection.picks(self, record: Int) -> Bool {
  0 <= record < 64 * @words.size and has_bit(@words[record / 64], record % 64)
}

pub fn Selection.of(total: Size, is_picked: fn(Int) -> Bool) -> Selection {
  claim result.total == total
  claim every record in 0..total { result.picks(record) == is_picked(record) }

  var words = List<u64>()
  for index in 0..(total + 63) / 64 {
    invariant words.size == index
    invariant every record in 0..64 * index {
      has_bit(words[record / 64], record % 64) == (record < total and is_picked(record))
    }

    var word: u64 = 0
    for at in 0..min(64, total - 64 * index) {
      invariant every bit in 0..64 {
        has_bit(word, bit) == (bit < at and is_picked(64 * index + bit))
      }

      word = with_bit(word, at, is_picked(64 * index + at))
    }

    words.push(word)
  }

  Selection { total, words }
}

pub fn Selection.of_words(total: Size, take words: List<u64>) -> Selection {
  proved require words.size == (total + 63) / 64
  proved require every record in total..64 * words.size {
    not has_bit(words[record / 64], record % 64)
  }

  claim result.total == total and result.words == words

  Selection { total, words }
}

pub inline fn with_bit(word: u64, at: Int, is_set: Bool) -> u64 {
  require 0 <= at < 64
  claim every bit in 0..64 {
    has_bit(result, bit) == (has_bit(word, bit) or (bit == at and is_set))
  }

  word | (u64(Int(is_set)) << at)
}

pub fn Selection.has(self, record: Size) -> Bool {
  require record < @total
  claim result == @picks(record)

  ((@words[record / 64] >> (record % 64)) & 1) == 1
}

pub fn Selection.intersection(self, other: Selection) -> Selection {
  require other.total == @total
  claim result.total == @total
  claim every record in 0..@total {
    result.picks(record) == (@picks(record) and other.picks(record))
  }

  words = List.filled_by(@words.size, index => @words[index] & other.words[index])
  Selection { total: @total, words }
}

// Returns the size of the intersection, without making it. A search spends most of its time here.
pub simd fn Selection.count_shared(self, other: Selection) -> Size {
  require other.total == @total
  claim result == range_list(0, @total).count(record => @picks(record) and other.picks(record))

  var count = 0
  for index in 0..@words.size {
    // The words so far hold the records below 64 * index.
    invariant count == shared_below(self, other, 64 * index)

    proof word_adds_its_ones(self, other, index)
    count += (@words[index] & other.words[index]).count_ones()
  }

  proof padding_adds_nothing(self, other, 64 * @words.size)
  count
}

pub fn Selection.count(self) -> Size {
  claim result == range_list(0, @total).count(record => @picks(record))

  @count_shared(self)
}
