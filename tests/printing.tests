// A reader filters by the description that's printed, so it has to say what was counted.
import json
import subgroups { Condition, Group, Problem, Report, Study, Test }
import unicode

test "a category with an invisible mark isn't printed as another category" {
  cities = ["Haifa", "Haifa", "Haifa\u{200f}"]
  var study = Study.new(cities, city => city != "Haifa")
  study.add_category("city", city => city)
  expect study.search(min_size: 1).text().contains(`city = "Haifa\u200f"`)
}

test "a flag's name isn't read as two conditions" {
  var study = Study.new([true, false], is_covered => not is_covered)
  study.add_flag("signed and insured", is_covered => is_covered)
  expect study.search(min_size: 1).groups[0].description() == `not "signed and insured"`
}

// Splits a description at each space that isn't inside quotes. To a reader, all kinds look alike.
fn words_of(description: Str) -> List<Text> {
  var words: List<Text> = [""], is_quoted = false, is_escaped = false
  for character in description.chars {
    if character.is_space() and not is_quoted {
      words.push("")
      continue
    }

    words[words.size - 1].push_char(character)
    if character == '"' and not is_escaped { is_quoted = not is_quoted }
    is_escaped = is_quoted and character == '\\' and not is_escaped
  }

  words
}

fn read_name(words: [Text]) -> Text {
  name = words.join(" ")
  json.unquote(name) else name
}

fn read_test(operator: Str, value: Str) -> Test? {
  match operator {
    ">=" => :at_least(try value.to_float())
    "<" => :below(try value.to_float())
    "=" => :equals(try json.unquote(value))
    "is" if value == "missing" => :is_missing
    else => none
  }
}

fn read_condition(words: [Text]) -> Condition {
  if words.last_items(2) is [operator, value] and read_test(operator, value) is some(test) {
    return Condition { feature: read_name(words[..words.size - 2]), test }
  }

  is_set = words.first() != "not"
  Condition { feature: read_name(words[Int(not is_set)..]), test: :flag_is(is_set) }
}

fn expect_reads_back(conditions: [Condition]) {
  group = Group { conditions, size: 1, hits: 0, excess: 0.0, shared: [] }
  row = Report { size: 1, hits: 0, groups: [group], scored: 0 }.text().lines()[2]
  printed = row.trim_prefix("1  ").trim_suffix("     1     0  0.0%     0.0  -")
  expect printed == unicode.pad_end(group.description(), "description".size)
  expect printed != "everything else"
  expect words_of(group.description())
      .split_where(word => word == "and")
      .map(words => read_condition(words))
    == conditions
}

fn every_kind(name: Str, category: Str) -> List<Condition> {
  tests: List<Test> = [
    :flag_is(false),
    :at_least(1.0),
    :below(1.0),
    :equals(category),
    :is_missing,
    :flag_is(true),
  ]
  tests.map(test => Condition { feature: name, test })
}

test "a printed description reads back, whatever its names are" (name: Text, category: Text) {
  expect_reads_back(every_kind(name, category))
}

const awkward_words: List<Text> = [
  "a",
  "",
  "and",
  "not",
  "is",
  "missing",
  "everything",
  "else",
  ">=",
  "<",
  "=",
  "1",
  `"a"`,
  `"`,
  `\`,
]

test "a printed description reads back where its names look like descriptions" {
  for name in awkward_words {
    expect_reads_back(every_kind(name, name))
    for second in awkward_words {
      expect_reads_back(every_kind("{name} {second}", name))
      expect_reads_back([Condition { feature: "{name} {second}", test: :flag_is(true) }])
      for third in awkward_words {
        expect_reads_back(every_kind("{name} {second} {third}", name))
      }
    }
  }
}

test "a printed description reads back with any character in it" {
  set_time_limit(120s)
  for code in 0..0x11_0000 {
    character = Char.of(u32(code)) else continue
    if code < 0x2100 or character.is_space() or character.is_unsafe_to_print() {
      expect_reads_back(every_kind("a{character}", "a{character}"))
    }
  }
}

// A flag with this name is set on 100 records, of which 90 are hits, and not on 900, with 10.
fn flagged(name: Str) -> Study<Int> {
  var study = Study.new(thousand, record => record < 90 or record >= 990)
  study.add_flag(name, record => record < 100)
  study
}

const thousand: List<Int> = List.filled_by(1000, record => record)

test "a flag named everything else isn't read as a breakdown's last row" {
  study = flagged("everything else")
  expect study.breakdown(20).text() == """
    1,000 records, 100 hits (10.0%)
    #  description        fits  size  hits   rate  extra  strength
    1  "everything else"   100   100    90  90.0%   88.9      16.9
    -  everything else       -   900    10   1.1%      -         -
    Nothing else stands out.
    """
  expect study.search(20, direction: :lower).groups[0].description() == `not "everything else"`
}

test "a name with no-break spaces isn't read as two conditions" {
  name = "a\u{a0}and\u{a0}b"
  expect flagged(name).breakdown(20).rows[0].description() == "\"{name}\""
}

test "a name with ordinary spaces has no quotes" {
  name = each("new customer", "everything else too")
  expect flagged(name).breakdown(20).rows[0].description() == name
}

test "a problem quotes those two kinds of name too, and no others" {
  (name, printed) = each(
    ("everything else", `"everything else"`),
    ("a\u{a0}b", "\"a\u{a0}b\""),
    ("a\u{3000}", "\"a\u{3000}\""),
    ("a\tb", `"a\tb"`),
    ("everything else too", "everything else too"),
    ("late or lost", "late or lost"),
  )

  expect Problem.duplicate_feature(name).text() == "there's already a feature named {printed}"
  expect Problem.not_a_number(name, 7).text().starts_with("{printed} is NaN in record 7")
  expect Problem.cut_is_not_a_number(name).text() == "a cut for {printed} is NaN"
  expect Problem.unknown_feature(name).text() == "there's no feature named {printed}"
}
