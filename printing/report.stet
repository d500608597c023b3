// A report as people read it.

part of report

import ./layout { Column, Rate }

const columns: List<Column> = [
  Column { title: "#" },
  Column { title: "description", align: :left },
  Column { title: "size" },
  Column { title: "hits" },
  Column { title: "rate" },
  Column { title: "excess" },
  Column { title: "overlap", align: :left },
]

pub fn Group.description(self) -> Text { condition.describe(@conditions) }

pub Report is Shown {
  fn text(self) -> Text {
    rates = @groups.map(group => Rate { hits: group.hits, size: group.size })
    layout.page(Rate { hits: @hits, size: @size }, rates, places => {
      if @groups.is_empty() { return "No group stands out." }
      layout.table_of(columns, List.filled_by(@groups.size, at => @groups[at].cells(at, places)))
    })
  }
}

fn Group.cells(self, at: Size, places: Int) -> List<Text> {
  [
    "{at + 1}",
    @description(),
    "{@size}",
    "{@hits}",
    layout.percent(@hits, @size, places),
    @excess.to_fixed(1),
    largest_overlap(self, at),
  ]
}

// Names the better group that holds the most of this one's records.
fn largest_overlap(group: Group, better_count: Size) -> Text {
  other = group.shared[..better_count].find_max_by(count => count) else return "-"
  if group.shared[other] == 0 { return "-" }
  "{group.shared[other]} in #{other + 1}"
}
