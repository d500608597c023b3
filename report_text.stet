// A report as people read it.

part of report

import unicode
import ./printing

pub fn Group.description(self) -> Text { printing.description(@conditions) }

// The share of the group's records that are hits.
pub fn Group.rate(self) -> F64 { F64(@hits) / F64(@size) }

pub Report is Shown {
  fn text(self) -> Text {
    if @size == 0 { return printing.no_records }
    var places = printing.places_needed(@hits, @size)
    for group in @groups {
      places = max(places, printing.places_needed(group.hits, group.size))
    }

    heading = printing.heading(@size, @hits, places)
    if @groups.is_empty() { return "{heading}\nNo group stands out." }

    var rows: List<List<Text>> = [["#", "description", "size", "hits", "rate", "excess", "overlap"]]
    for at, group in @groups {
      rows.push([
        "{at + 1}",
        group.description(),
        "{group.size}",
        "{group.hits}",
        printing.percent(group.hits, group.size, places),
        group.excess.to_fixed(1),
        largest_overlap(group, at),
      ])
    }

    lines = unicode.format_table(rows, [:right, :left, :right, :right, :right, :right, :left])
    "{heading}\n{lines.trim_end()}"
  }
}

// Names the better group that holds the most of this one's records.
fn largest_overlap(group: Group, better_count: Size) -> Text {
  other = group.shared[..better_count].find_max_by(count => count) else return "-"
  if group.shared[other] == 0 { return "-" }
  "{group.shared[other]} in #{other + 1}"
}
