// A set of records that's stored as a list if it's very small, and otherwise as bits. With bits
// alone, a feature such as a customer's id would take time and memory for every pair of a customer
// and a record.

import ./selection { Selection }

// A sparse list is in ascending order.
pub type Members = dense(Selection) | sparse(List<Size>)

// Below about this share of the records, looking each one up is faster than counting all the bits.
pub fn is_rare(count: Size, total: Size) -> Bool { count <= total / 256 }

pub fn Members.count(self) -> Size {
  match self {
    :dense(bits) => bits.count()
    :sparse(list) => list.size
  }
}

pub fn Members.count_shared(self, other: Members) -> Size {
  match (self, other) {
    (:dense(a), :dense(b)) => a.count_shared(b)
    (:dense(bits), :sparse(list)) | (:sparse(list), :dense(bits)) =>
      list.count(record => bits.has(record))
    (:sparse(a), :sparse(b)) => count_in_both(a, b)
  }
}

pub fn Members.intersection(self, other: Members) -> Members {
  match (self, other) {
    (:dense(a), :dense(b)) => :dense(a.intersection(b))
    (:dense(bits), :sparse(list)) | (:sparse(list), :dense(bits)) =>
      :sparse(list.filter(record => bits.has(record)))
    (:sparse(a), :sparse(b)) =>
      :sparse(a.filter(record => b.get(b.partition_point(next => next < record)) == record))
  }
}

// This merge has no `if`, because which list is behind can't be predicted.
fn count_in_both(a: [Size], b: [Size]) -> Size {
  var count = 0, in_a = 0, in_b = 0
  while in_a < a.size and in_b < b.size {
    decreases a.size - in_a + b.size - in_b

    (from_a, from_b) = (a[in_a], b[in_b])
    count += Int(from_a == from_b)
    in_a += Int(from_a <= from_b)
    in_b += Int(from_b <= from_a)
  }

  count
}
