// How a report prints its rates and excesses.
import subgroups { Direction, Group, Report, Study }

data Counts { size: Size, hits: Size }

// Searches records whose only feature is the flag `abroad`. The ones that have it come first.
fn printed_search(all: Counts, abroad: Counts, direction: Direction) -> List<Text> {
  records = List.filled_by(all.size, at => at)
  var study = Study.new(records, at => {
    if at < abroad.size { at < abroad.hits } else { at - abroad.size < all.hits - abroad.hits }
  })

  study.add_flag("abroad", at => at < abroad.size)
  study.search(min_size: 1, direction: direction).text().lines().map(line => copy line)
}

test "a rare rate prints with enough places" {
  all = Counts { size: 1_000_000, hits: 242 }
  expect printed_search(all, Counts { size: 300_000, hits: 150 }, :higher) == [
    "1,000,000 records, 242 hits (0.024%)",
    "#  description    size  hits    rate  excess  overlap",
    "1  abroad       300000   150  0.050%    77.4  -",
  ]
}

test "a rate that's nearly 100% prints with enough places" {
  all = Counts { size: 1_000_000, hits: 999_758 }
  expect printed_search(all, Counts { size: 300_000, hits: 299_850 }, :lower) == [
    "1,000,000 records, 999,758 hits (99.976%)",
    "#  description    size    hits     rate  excess  overlap",
    "1  abroad       300000  299850  99.950%   -77.4  -",
  ]
}

test "exactly 1%, 0% and 100% need one place" {
  all = Counts { size: 1000, hits: 10 }
  expect printed_search(all, Counts { size: 10, hits: 10 }, :either) == [
    "1,000 records, 10 hits (1.0%)",
    "#  description  size  hits    rate  excess  overlap",
    "1  abroad         10    10  100.0%     9.9  -",
    "2  not abroad    990     0    0.0%    -9.9  -",
  ]
}

test "the rows have the places that the heading needs" {
  all = Counts { size: 1000, hits: 9 }
  expect printed_search(all, Counts { size: 9, hits: 9 }, :either) == [
    "1,000 records, 9 hits (0.90%)",
    "#  description  size  hits     rate  excess  overlap",
    "1  abroad          9     9  100.00%     8.9  -",
    "2  not abroad    991     0    0.00%    -8.9  -",
  ]
}

test "a group that does better prints a negative excess" {
  all = Counts { size: 1000, hits: 100 }
  expect printed_search(all, Counts { size: 200, hits: 1 }, :lower) == [
    "1,000 records, 100 hits (10.00%)",
    "#  description  size  hits   rate  excess  overlap",
    "1  abroad        200     1  0.50%   -19.0  -",
  ]
}

// Returns the rates that a report of these counts prints, starting with its heading's.
fn printed_rates(all: Counts, rows: [Counts]) -> List<Text> {
  groups = rows.map(row => {
    Group { conditions: [], size: row.size, hits: row.hits, excess: 0.0, shared: rows.map(_ => 0) }
  })

  text = Report { size: all.size, hits: all.hits, groups, scored: 0 }.text()
  text.words().filter(word => word.contains("%")).map(word => copy word.trim_chars(parentheses))
}

const parentheses = ascii_set("()")

fn printed_rate(hits: Size, size: Size) -> Text { printed_rates(Counts { size, hits }, [])[0] }

test printed_rate {
  // Each limit, and the rate just past it, which rounds to that limit.
  10_000, 1_000_000  => "1.0%"
  9999, 1_000_000    => "1.00%"
  1000, 1_000_000    => "0.10%"
  999, 1_000_000     => "0.100%"
  1, 10_000          => "0.010%"
  1, 10_001          => "0.0100%"
  990_000, 1_000_000 => "99.0%"
  990_001, 1_000_000 => "99.00%"
  999_000, 1_000_000 => "99.90%"
  999_001, 1_000_000 => "99.900%"
  9999, 10_000       => "99.990%"
  10_000, 10_001     => "99.9900%"
  // A half rounds as its float does, and the float for 1.15 is a little less than that.
  25, 2000           => "1.3%"
  23, 2000           => "1.1%"
}

test "a rate keeps its digits where a float would lose them" {
  expect printed_rate(36_812_928_613_219_909, 36_812_928_613_219_911) == "99.9999999999999946%"
  expect printed_rate((1 << 56) - 1, 1 << 56) == "99.9999999999999986%"
  expect printed_rate(1, 1 << 56) == "0.0000000000000014%"
  for zeros in 2..=16 {
    size = 10.pow(zeros)
    expect printed_rate(1, size) == "{F64.from_decimal(1, 2 - zeros).to_fixed(zeros - 1)}%"
    expect printed_rate(size - 1, size) == "99.{"9".repeat(zeros - 2)}0%"
  }
}

test "every rate has the places that the rarest one needs, wherever it is" {
  (usual, rare) = (Counts { size: 8, hits: 1 }, Counts { size: 5000, hits: 1 })
  expect printed_rates(rare, [usual, usual]) == ["0.020%", "12.500%", "12.500%"]
  expect printed_rates(usual, [rare, usual]) == ["12.500%", "0.020%", "12.500%"]
  expect printed_rates(usual, [usual, rare]) == ["12.500%", "12.500%", "0.020%"]
}

test "a rate reads as 0% only with no hits, and as 100% only with no misses" (
  size: Size,
  few: u8,
  is_most: Bool,
) {
  if size == 0 or few > size { return }
  hits = if is_most { size - few } else { Int(few) }
  counts = Counts { size, hits }
  for rate in [printed_rate(hits, size), printed_rates(Counts { size: 2, hits: 1 }, [counts])[1]] {
    expect rate.trim_chars(zero_percent).is_empty() == (hits == 0)
    expect rate.starts_with("100") == (hits == size)
  }
}

const zero_percent = ascii_set("0.%")
