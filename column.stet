// One feature's values for all the records.

import ./condition { Test, Value, accepts, comes_before, is_named }
import ./selection { Selection }
import ./thresholds { are_ascending }

pub type Column =
  | numbers(values: List<F64?>, cuts: List<F64>)
  | categories(Categories)
  | flags(List<Bool?>)

// Each name is stored once, and a record holds the position of its name.
pub type Categories { pub readonly names: List<Text>, pub readonly codes: List<u32?> }
  claim every code in @codes { code is none or (code is some(at) and at < @names.size) }
  claim @names.all_distinct(name => name)

pub fn Categories.of<Record>(records: [Record], name_of: fn(Record) -> Text?) -> Categories {
  claim result.codes.size == records.size
  claim every at, record in records {
    is_named(Column.categories(result).value(at), name_of(record))
  }

  var code_of = Map<Text, u32>(), codes = List<u32?>()
  for done, record in records {
    invariant codes.size == done
    invariant every at, entry in code_of.entry_list() { entry.value == at }
    invariant every at in 0..done {
      if codes[at] is some(code) {
        code_of.entry_list().get(code) is some(entry) and name_of(records[at]) == entry.key
      } else {
        name_of(records[at]) is none
      }
    }

    codes.push(name_of(record).map(name => code_of.get_or_insert(name, u32(code_of.size))))
  }

  Categories { names: code_of.keys(), codes }
}

pub spec fn Column.value(self, record: Int) -> Value {
  match self {
    :numbers(numbers, _) => if numbers.get(record) is some(some(number)) {
      :number(number)
    } else {
      :missing
    }
    :flags(flags) => if flags.get(record) is some(some(is_set)) { :flag(is_set) } else { :missing }
    :categories(categories) => {
      if categories.codes.get(record) is some(some(code))
          and categories.names.get(code) is some(name) {
        :category(name)
      } else {
        :missing
      }
    }
  }
}

pub fn Column.size(self) -> Size {
  match self {
    :numbers(numbers, _) => numbers.size
    :categories(categories) => categories.codes.size
    :flags(flags) => flags.size
  }
}

// Returns a column that has just these records' values.
pub fn Column.gather(self, records: [Size]) -> Column {
  claim result.size() == records.size
  claim every at, record in records { identical(result.value(at), @value(record)) }
  claim result.is_gathered_from(self, records)

  match self {
    :numbers(numbers, cuts) => :numbers(records.map(record => numbers[record]), cuts)
    :categories(Categories { names, codes }) =>
      :categories(Categories { names, codes: records.map(record => codes[record]) })
    :flags(flags) => :flags(records.map(record => flags[record]))
  }
}

// It offers the same tests as the whole, but for `is missing` if these records all have values.
pub spec fn Column.is_gathered_from(self, whole: Column, records: [Int]) -> Bool {
  @size() == records.size
    and (every at, record in records {
      0 <= record < whole.size() and identical(@value(at), whole.value(record))
    })
    and @has_ascending_cuts() == whole.has_ascending_cuts()
    and every test: Test { test is :is_missing or @offers(test) == whole.offers(test) }
}

pub spec fn Column.has_ascending_cuts(self) -> Bool {
  if self is :numbers(_, cuts) { are_ascending(cuts) }
}

// Says whether a test is one of those that a search tries on this feature.
pub spec fn Column.offers(self, test: Test) -> Bool {
  match test {
    :at_least(cut) | :below(cut) => self is :numbers(_, cuts)
      and any own in cuts { identical(own, cut) }
    :equals(name) => self is :categories(categories) and categories.names.has(name)
    :flag_is(_) => self is :flags(_)
    :is_missing => any record in 0..@size() { @value(record) is :missing }
  }
}

// Returns the tests that are worth trying, in an order that doesn't depend on the records' order.
pub fn Column.tests(self) -> List<Test> {
  claim every test in result { @offers(test) }
  claim every test: Test {
    if @offers(test) {
      any listed in result { identical(listed, test) }
    }
  }

  claim if @has_ascending_cuts() {
    every j in 0..result.size {
      every i in 0..j { comes_before(result[i], result[j]) }
    }
  }

  var tests: List<Test> = match self {
    :numbers(_, cuts) => cuts.map(cut => Test.at_least(cut)) + cuts.map(cut => Test.below(cut))
    :categories(categories) => categories.names.sorted().map(name => Test.equals(name))
    :flags(_) => [:flag_is(true), :flag_is(false)]
  }

  if @has_missing() { tests.push(:is_missing) }
  tests
}

fn Column.has_missing(self) -> Bool {
  claim result == @offers(:is_missing)

  match self {
    :numbers(numbers, _) => numbers.has(none)
    :categories(categories) => categories.codes.has(none)
    :flags(flags) => flags.has(none)
  }
}

// Says whether a test is for this kind of feature.
pub spec fn Column.can_test(self, test: Test) -> Bool {
  match test {
    :at_least(_) | :below(_) => self is :numbers(_, _)
    :equals(_) => self is :categories(_)
    :flag_is(_) => self is :flags(_)
    :is_missing => true
  }
}

// Returns the records that pass a test, or none if the test is for another kind of feature.
pub fn Column.select(self, test: Test) -> Selection? {
  claim (result is not none) == @can_test(test)
  claim if result is some(selection) {
    selection.total == @size()
      and every record in 0..@size() { selection.picks(record) == accepts(test, @value(record)) }
  }

  match self {
    :numbers(numbers, _) => match test {
      :at_least(cut) =>
        Selection.of(numbers.size, record => numbers[record] is some(number) and number >= cut)
      :below(cut) =>
        Selection.of(numbers.size, record => numbers[record] is some(number) and number < cut)
      :is_missing => Selection.of(numbers.size, record => numbers[record] is none)
      :equals(_) | :flag_is(_) => none
    }
    :categories(Categories { names, codes }) => match test {
      :equals(wanted) => {
        is_wanted = names.map(name => name == wanted)
        Selection.of(codes.size, record => codes[record] is some(code) and is_wanted[code])
      }
      :is_missing => Selection.of(codes.size, record => codes[record] is none)
      :at_least(_) | :below(_) | :flag_is(_) => none
    }
    :flags(flags) => match test {
      :flag_is(wanted) => Selection.of(flags.size, record => flags[record] == wanted)
      :is_missing => Selection.of(flags.size, record => flags[record] is none)
      :at_least(_) | :below(_) | :equals(_) => none
    }
  }
}
