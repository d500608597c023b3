// A set of records, stored either as bits (dense) or as a list (sparse). Whoever makes a set
// chooses its form, whatever its size, and an intersection is sparse if either side is. cover.stet
// only chooses a list for a category's rare value.

part proofs/members

import ./selection { Selection }

// A sparse list is in ascending order.
pub type Members = dense(Selection) | sparse(List<Size>)

pub spec fn Members.has(self, record: Int) -> Bool {
  match self {
    :dense(bits) => bits.picks(record)
    :sparse(list) => any member in list { member == record }
  }
}

// Says whether this is a well-formed set of the records in 0..total.
pub spec fn Members.is_out_of(self, total: Int) -> Bool {
  match self {
    :dense(bits) => bits.total == total
    :sparse(list) => is_ascending(list) and every record in list { record < total }
  }
}

pub spec fn is_ascending(list: [Int]) -> Bool {
  every j in 0..list.size {
    every i in 0..j { list[i] < list[j] }
  }
}

pub fn Members.count(self) -> Size {
  claim every total: Size {
    if @is_out_of(total) { result == range_list(0, total).count(record => @has(record)) }
  } by {
    if self is :sparse(list) and @is_out_of(total) { list_counts_as_set(list, total, _ => true) }
  }

  match self {
    :dense(bits) => bits.count()
    :sparse(list) => list.size
  }
}

pub fn Members.count_shared(self, other: Members) -> Size {
  claim every total: Size {
    if @is_out_of(total) and other.is_out_of(total) {
      result == range_list(0, total).count(record => @has(record) and other.has(record))
    }
  } by {
    if @is_out_of(total) and other.is_out_of(total) { either_list_counts(self, other, total) }
  }

  match (self, other) {
    (:dense(a), :dense(b)) => a.count_shared(b)
    (:dense(bits), :sparse(list)) | (:sparse(list), :dense(bits)) =>
      list.count(record => bits.has(record))
    (:sparse(a), :sparse(b)) => count_in_both(a, b)
  }
}

pub fn Members.intersection(self, other: Members) -> Members {
  claim every total: Size {
    if @is_out_of(total) and other.is_out_of(total) {
      result.is_out_of(total)
        and every record in 0..total { result.has(record) == (@has(record) and other.has(record)) }
    }
  }

  match (self, other) {
    (:dense(a), :dense(b)) => :dense(a.intersection(b))
    (:dense(bits), :sparse(list)) | (:sparse(list), :dense(bits)) =>
      :sparse(list.filter(record => bits.has(record)))
    (:sparse(a), :sparse(b)) => :sparse(a.filter(record => is_in(b, record)))
  }
}

pub fn Members.bits(self, total: Size) -> Selection {
  proved require @is_out_of(total)
  claim result.total == total and every record in 0..total { result.picks(record) == @has(record) }

  match self {
    :dense(bits) => bits
    :sparse(list) => Selection.of(total, record => is_in(list, record))
  }
}

fn is_in(list: [Size], record: Size) -> Bool {
  claim if is_ascending(list) { result == list.has(record) }

  list.get(list.partition_point(next => next < record)) == record
}

// This merge has no `if`, because which list is behind can't be predicted.
fn count_in_both(a: [Size], b: [Size]) -> Size {
  claim if is_ascending(a) and is_ascending(b) { result == a.count(record => b.has(record)) }

  var count = 0, in_a = 0, in_b = 0
  while in_a < a.size and in_b < b.size {
    decreases a.size - in_a + b.size - in_b
    invariant if is_ascending(a) and is_ascending(b) {
      count == a[..in_a].count(record => b.has(record)) and every i in in_a..a.size {
        every j in 0..in_b { b[j] < a[i] }
      }
    }

    (from_a, from_b) = (a[in_a], b[in_b])
    count += Int(from_a == from_b)
    in_a += Int(from_a <= from_b)
    in_b += Int(from_b <= from_a)
  }

  count
}
