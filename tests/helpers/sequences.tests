// Lists the whole numbers from `first` to `last`, with both included.
pub fn counting(first: Int, last: Int) -> List<Int> {
  List.filled_by(last + 1 - first, at => first + at)
}
