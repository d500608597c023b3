// The simple conditions that descriptions are made of.

import json

// How a breakdown's last row is described.
pub const everything_else = "everything else"

// What a record has for one feature.
pub type Value = number(F64) | category(Str) | flag(Bool) | missing

pub spec fn number_value(number: F64?) -> Value {
  if number is some(given) { :number(given) } else { :missing }
}

pub spec fn flag_value(flag: Bool?) -> Value {
  if flag is some(given) { :flag(given) } else { :missing }
}

pub spec fn is_named(value: Value, name: Text?) -> Bool {
  if name is some(given) { value is :category(own) and own == given } else { value is :missing }
}

pub type Test = at_least(F64) | below(F64) | equals(Text) | flag_is(Bool) | is_missing

// A record with no value for the feature passes only :is_missing.
pub spec fn accepts(test: Test, value: Value) -> Bool {
  match test {
    :at_least(cut) => value is :number(number) and number >= cut
    :below(cut) => value is :number(number) and number < cut
    :equals(wanted) => value is :category(name) and name == wanted
    :flag_is(wanted) => value is :flag(is_set) and is_set == wanted
    :is_missing => value is :missing
  }
}

// The order in which one feature's tests are offered.
pub spec fn comes_before(a: Test, b: Test) -> Bool {
  match (a, b) {
    (:at_least(low), :at_least(high)) | (:below(low), :below(high)) => low < high
    (:at_least(_), :below(_)) => true
    (:equals(first), :equals(second)) => first < second
    (:flag_is(first), :flag_is(second)) => first and not second
    else => a is not :is_missing and b is :is_missing
  }
}

pub data Condition { feature: Text, test: Test }

pub spec fn includes(conditions: [Condition], wanted: Condition) -> Bool {
  any condition in conditions { identical(condition, wanted) }
}

// Filtering by what's printed has to find the same records, so a cut is printed in full, and no
// name can be taken for another, or for part of the description.
pub Condition is Shown {
  fn text(self) -> Text {
    feature = if is_plain(@feature) { @feature } else { quoted(@feature) }
    match @test {
      :at_least(cut) => "{feature} >= {cut}"
      :below(cut) => "{feature} < {cut}"
      :equals(name) => "{feature} = {quoted(name)}"
      :flag_is(is_set) => if is_set { feature } else { "not {feature}" }
      :is_missing => "{feature} is missing"
    }
  }
}

pub fn describe(conditions: [Condition]) -> Text {
  conditions.map(condition => condition.text()).join(" and ")
}

// Says whether a feature's name is clear without quotes.
fn is_plain(name: Str) -> Bool {
  words = name.split(' ').list()
  not is_lookalike(name)
    and words[0] != "not"
    and words.last_items(2) is not ["is", "missing"]
    and not words.any(word => word is "" | "and" | "or" | "=" | "<" | ">=")
    and not name.char_list().any(character => character == '"' or character.is_unsafe_to_print())
}

// Says whether a name looks like a breakdown's last row, or has white space that could be taken for
// the ordinary space.
fn is_lookalike(name: Str) -> Bool {
  name == everything_else
    or name.char_list().any(character => character.is_space() and character != ' ')
}

// Writes a feature's name for a message, where it can't be taken for part of a description.
pub fn name_in_message(name: Str) -> Text {
  if is_lookalike(name) { quoted(name) } else { name }
}

// Writes a JSON string. It also escapes the characters that a report's table would drop or replace.
fn quoted(name: Str) -> Text {
  var text = ""
  for character in json.quote(name).chars {
    if character.is_unsafe_to_print() {
      for unit in "{character}".to_utf16() { text.add("\\u{Int(unit).hex(4)}") }
    } else {
      text.push_char(character)
    }
  }

  text
}
