// How a report and a breakdown are both laid out: a heading with the totals, and then a table.

import unicode { Align }

// The counts behind a printed rate.
pub data Rate { hits: Size, size: Size }

// Puts the heading above a body, which is told how many decimal places to give each of its rates.
pub fn page(overall: Rate, rates: [Rate], body: fn(Int) -> Text) -> Text {
  Rate { hits, size } = overall
  if size == 0 { return "There are no records." }
  var places = places_needed(hits, size)
  for rate in rates { places = max(places, places_needed(rate.hits, rate.size)) }

  counts = "{size.with_noun("record", "records")}, {hits.with_noun("hit", "hits")}"
  "{counts} ({percent(hits, size, places)})\n{body(places)}"
}

pub data Column { title: Text, align: Align = :right }

pub fn table_of(columns: [Column], rows: [List<Text>]) -> Text {
  var cells: List<List<Text>> = [columns.map(column => column.title)]
  cells.extend(rows)
  unicode.format_table(cells, columns.map(column => column.align)).trim_end()
}

// Returns how many decimal places show two digits of a percentage's distance from 0% or 100%. It
// works in whole numbers, since a float could put exactly 0.1% on the wrong side.
fn places_needed(part: Size, whole: Size) -> Int {
  // The last place is at most a tenth of the distance, and no fewer places would do.
  spec nearer = min(part, whole - part)
  claim result >= 1 and if nearer > 0 { nearer * 10.power(result + 1) >= whole }
  claim result == 1 or 0 < nearer * 10.power(result) < whole

  var places = 1, distance = 100 * min(part, whole - part)
  while 0 < distance < whole {
    invariant places >= 1 and distance == nearer * 10.power(places + 1)

    distance *= 10
    places += 1
  }

  places
}

pub fn percent(part: Size, whole: Size, places: Int) -> Text {
  // A float near 100 is only good for 13 places, so beyond that it could hide a miss.
  scale = 10.pow(places)
  if places > 13 and part.mul_div(100 * scale, whole, :half_up) is some(units) {
    return "{units / scale}.{(units % scale).zero_pad(places)}%"
  }

  "{(100.0 * F64(part) / F64(whole)).to_fixed(places)}%"
}
