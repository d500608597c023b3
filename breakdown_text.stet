// A breakdown as people read it.

part of breakdown

import unicode
import ./printing

pub fn Row.description(self) -> Text {
  if @conditions.is_empty() { everything_else } else { printing.description(@conditions) }
}

// The share of the row's records that are hits, or none if it took nothing.
pub fn Row.rate(self) -> F64? {
  if @size == 0 { none } else { F64(@hits) / F64(@size) }
}

pub Breakdown is Shown {
  fn text(self) -> Text {
    if @size == 0 { return printing.no_records }
    var places = printing.places_needed(@hits, @size)
    for row in @rows {
      places = max(places, printing.places_needed(row.hits, row.size))
    }

    var cells: List<List<Text>> = [
      ["#", "description", "fits", "size", "hits", "rate", "extra", "strength"],
    ]
    for at, row in @rows { cells.push(row.cells(at + 1, places)) }

    lines =
      unicode.format_table(cells, [:right, :left, :right, :right, :right, :right, :right, :right])
    ending = if @has_more { "More causes are left." } else { "Nothing else stands out." }
    "{printing.heading(@size, @hits, places)}\n{lines.trim_end()}\n{ending}"
  }
}

fn Row.cells(self, number: Int, places: Int) -> List<Text> {
  is_last = @conditions.is_empty()
  [
    if is_last { "-" } else { "{number}" },
    @description(),
    @fits?.text() else "-",
    "{@size}",
    "{@hits}",
    if @size == 0 { "-" } else { printing.percent(@hits, @size, places) },
    @extra?.to_fixed(1) else "-",
    @strength?.to_fixed(1) else if is_last { "-" } else { "known" },
  ]
}
