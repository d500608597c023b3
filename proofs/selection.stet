// Why counting a word's ones counts its records.

part of selection

spec fn shared_below(a: Selection, b: Selection, end: Int) -> Int {
  range_list(0, end).count(record => a.picks(record) and b.picks(record))
}

proof fn one_more_record(a: Selection, b: Selection, record: Int) {
  require record >= 0
  claim shared_below(a, b, record + 1)
    == shared_below(a, b, record) + Int(a.picks(record) and b.picks(record))
}

proof fn lowest_bit_counts_once(word: u64, at: Int) {
  require 0 <= at < 64
  claim (word >> at).count_ones() == ones_from(word, at + 1) + Int(has_bit(word, at))
}

spec fn ones_from(word: u64, at: Int) -> Int {
  if 0 <= at < 64 { (word >> at).count_ones() } else { 0 }
}

proof fn and_keeps_shared_bits(a: u64, b: u64, at: Int) {
  claim has_bit(a & b, at) == (has_bit(a, at) and has_bit(b, at))
}

proof fn bits_add_their_ones(a: Selection, b: Selection, index: Int, at: Int) {
  require a.total == b.total, 0 <= index < a.words.size, 0 <= at <= 64
  decreases at

  spec word = a.words[index] & b.words[index]
  claim shared_below(a, b, 64 * index + at) + ones_from(word, at)
    == shared_below(a, b, 64 * index) + word.count_ones()

  if at > 0 {
    bits_add_their_ones(a, b, index, at - 1)
    one_more_record(a, b, 64 * index + at - 1)
    lowest_bit_counts_once(word, at - 1)
    and_keeps_shared_bits(a.words[index], b.words[index], at - 1)
  }
}

proof fn word_adds_its_ones(a: Selection, b: Selection, index: Int) {
  require a.total == b.total, 0 <= index < a.words.size
  claim shared_below(a, b, 64 * index + 64)
    == shared_below(a, b, 64 * index) + (a.words[index] & b.words[index]).count_ones()

  bits_add_their_ones(a, b, index, 64)
}

proof fn padding_adds_nothing(a: Selection, b: Selection, end: Int) {
  require end >= a.total
  decreases end
  claim shared_below(a, b, end) == shared_below(a, b, a.total)

  if end > a.total { padding_adds_nothing(a, b, end - 1) }
}
