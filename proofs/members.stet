// Why counting a sparse list's items counts the records in its set.

part of members

pub proof fn list_counts_as_set(list: [Size], total: Size, is_counted: fn(Int) -> Bool) {
  require is_ascending(list), every record in list { record < total }
  decreases total
  claim list.count(is_counted)
    == range_list(0, total).count(record => list.has(record) and is_counted(record))

  if total > 0 {
    if list.size > 0 and list[list.size - 1] == total - 1 {
      spec rest = list[..list.size - 1]
      list_counts_as_set(rest, total - 1, is_counted)
      count_same(
        range_list(0, total - 1),
        record => rest.has(record) and is_counted(record),
        record => list.has(record) and is_counted(record),
      )
    } else {
      list_counts_as_set(list, total - 1, is_counted)
    }
  }
}

pub proof fn either_list_counts(a: Members, b: Members, total: Size) {
  require a.is_out_of(total), b.is_out_of(total)

  spec shared = range_list(0, total).count(record => a.has(record) and b.has(record))
  claim if a is :sparse(list) { list.count(record => b.has(record)) == shared }
  claim if b is :sparse(list) { list.count(record => a.has(record)) == shared }

  if a is :sparse(list) { list_counts_as_set(list, total, record => b.has(record)) }
  if b is :sparse(list) { list_counts_as_set(list, total, record => a.has(record)) }
}
