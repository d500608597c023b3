// Each record is a word. It has a flag for each of its letters, and is a hit if it has a "!".
fn dataset_of(words: Str) -> Dataset {
  records = words.words().list()
  var dataset = Dataset.new(Selection.of(records.size, at => records[at].contains("!")))
  for letter in ["a", "b", "c"] {
    dataset.add(letter, :flags(records.map(word => some(word.contains(letter)))))
  }

  dataset
}

fn flags(letters: Str) -> List<Condition> {
  letters.char_list().map(letter => Condition { feature: "{letter}", test: :flag_is(true) })
}

test "a report has each group's counts and overlaps" {
  dataset = dataset_of("ab! ab! a! a b b - -")
  expect build(dataset, [flags("a"), flags("b")], 2, :higher, 7) == Report {
    size: 8,
    hits: 3,
    scored: 7,
    groups: [
      Group { conditions: flags("a"), size: 4, hits: 3, excess: 1.5, shared: [4, 2] },
      Group { conditions: flags("b"), size: 4, hits: 2, excess: 0.5, shared: [2, 4] },
    ],
  }
}

test "a tie with a shorter description isn't enough" {
  expect is_worth_its_length(dataset_of("ab! a b"), flags("ab"), :higher)
  expect not is_worth_its_length(dataset_of("ab! a -"), flags(each("ab", "ba")), :higher)
}

test "a description has to beat those that are shorter by more than one condition" {
  dataset = dataset_of("abc! a! a! a! a! ab ac bc - - - - -")
  expect not is_worth_its_length(dataset, flags("abc"), :higher)
}

test "a group has to differ from the rest in the given direction" {
  expect not is_worth_its_length(dataset_of("a! a ! -"), flags("a"), each(Direction.all))
  expect not is_worth_its_length(dataset_of("a !"), flags("a"), :higher)
  expect is_worth_its_length(dataset_of("a !"), flags("a"), each(Direction.lower, Direction.either))
}

test "a report prints as a table" {
  report = build(
    dataset_of("ab! ab! a! a b b c! - - -"),
    [flags("a"), flags("c"), flags("b")],
    1,
    :higher,
    0,
  )
  expect report.groups[0].rate() == 0.75
  expect report.text() == """
    10 records, 4 hits (40.0%)
    #  description  size  hits    rate  excess  overlap
    1  a               4     3   75.0%     1.4  -
    2  c               1     1  100.0%     0.6  -
    3  b               4     2   50.0%     0.4  2 in #1
    """
}

expect build(dataset_of(""), [], 1, :higher, 0).text() == "There are no records."

expect build(dataset_of("!"), [], 1, :higher, 0).text()
  == "1 record, 1 hit (100.0%)\nNo group stands out."
