// A report as people read it.

part of report

import unicode

pub fn Group.description(self) -> Text {
  @conditions.map(condition => condition.text()).join(" and ")
}

// The share of the group's records that are hits.
pub fn Group.rate(self) -> F64 { F64(@hits) / F64(@size) }

pub Report is Shown {
  fn text(self) -> Text {
    if @size == 0 { return "There are no records." }
    var places = places_needed(@hits, @size)
    for group in @groups { places = max(places, places_needed(group.hits, group.size)) }

    heading = "{@size.with_noun("record", "records")}, {@hits.with_noun("hit", "hits")} ({percent(@hits, @size, places)})"
    if @groups.is_empty() { return "{heading}\nNo group stands out." }

    var rows: List<List<Text>> = [["#", "description", "size", "hits", "rate", "excess", "overlap"]]
    for at, group in @groups {
      rows.push([
        "{at + 1}",
        group.description(),
        "{group.size}",
        "{group.hits}",
        percent(group.hits, group.size, places),
        group.excess.to_fixed(1),
        largest_overlap(group, at),
      ])
    }

    lines = unicode.format_table(rows, [:right, :left, :right, :right, :right, :right, :left])
    "{heading}\n{lines.trim_end()}"
  }
}

// Names the better group that holds the most of this one's records.
fn largest_overlap(group: Group, better_count: Size) -> Text {
  other = group.shared[..better_count].find_max_by(count => count) else return "-"
  if group.shared[other] == 0 { return "-" }
  "{group.shared[other]} in #{other + 1}"
}

// Returns how many decimal places show two digits of a percentage's distance from 0% or 100%. It
// works in whole numbers, since a float could put exactly 0.1% on the wrong side.
fn places_needed(part: Size, whole: Size) -> Int {
  // The last place is at most a tenth of the distance, and no fewer places would do.
  spec nearer = min(part, whole - part)
  claim result >= 1 and if nearer > 0 { nearer * 10.power(result + 1) >= whole }
  claim result == 1 or 0 < nearer * 10.power(result) < whole

  var places = 1, distance = 100 * min(part, whole - part)
  while 0 < distance < whole {
    invariant places >= 1 and distance == nearer * 10.power(places + 1)

    distance *= 10
    places += 1
  }

  places
}

fn percent(part: Size, whole: Size, places: Int) -> Text {
  // A float near 100 is only good for 13 places, so beyond that it could hide a miss.
  scale = 10.pow(places)
  if places > 13 and part.mul_div(100 * scale, whole, :half_up) is some(units) {
    return "{units / scale}.{(units % scale).zero_pad(places)}%"
  }

  "{(100.0 * F64(part) / F64(whole)).to_fixed(places)}%"
}
