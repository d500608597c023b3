// A breakdown as people read it.

part of breakdown

import ./layout { Column, Rate }
import ./names { everything_else }

const columns: List<Column> = [
  Column { title: "#" },
  Column { title: "description", align: :left },
  Column { title: "fits" },
  Column { title: "size" },
  Column { title: "hits" },
  Column { title: "rate" },
  Column { title: "extra" },
  Column { title: "strength" },
]

pub fn Row.description(self) -> Text {
  if @conditions.is_empty() { everything_else } else { condition.describe(@conditions) }
}

pub Breakdown is Shown {
  fn text(self) -> Text {
    rates = @rows.map(row => Rate { hits: row.hits, size: row.size })
    ending = if @has_more { "More causes are left." } else { "Nothing else stands out." }
    layout.page(Rate { hits: @hits, size: @size }, rates, places => {
      cells = List.filled_by(@rows.size, at => @rows[at].cells(at, places))
      "{layout.table_of(columns, cells)}\n{ending}"
    })
  }
}

fn Row.cells(self, at: Size, places: Int) -> List<Text> {
  is_last = @conditions.is_empty()
  [
    if is_last { "-" } else { "{at + 1}" },
    @description(),
    @fits?.text() else "-",
    "{@size}",
    "{@hits}",
    if @size == 0 { "-" } else { layout.percent(@hits, @size, places) },
    @extra?.to_fixed(1) else "-",
    @strength?.to_fixed(1) else if is_last { "-" } else { "known" },
  ]
}
