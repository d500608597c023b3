// When a name is put in quotes, so that it can't be taken for another, or for the words around it.

import json

// The label of a breakdown's last row. A feature with this name is quoted, to tell the two apart.
pub const everything_else = "everything else"

pub fn feature_in_description(name: Str) -> Text {
  if is_lookalike(name) or breaks_a_description(name) { quoted(name) } else { name }
}

// A Problem's message has no other conditions for the name to be confused with.
pub fn feature_in_message(name: Str) -> Text {
  if is_lookalike(name) { quoted(name) } else { name }
}

// Says whether a name looks like a breakdown's last row, or has white space that could be taken for
// the ordinary space.
fn is_lookalike(name: Str) -> Bool {
  name == everything_else
    or name.char_list().any(character => character.is_space() and character != ' ')
}

// Says whether a name has words or spaces that a description's own could be confused with, or
// characters that have to be escaped.
fn breaks_a_description(name: Str) -> Bool {
  words = name.split(' ').list()
  words[0] == "not"
    or words.last_items(2) is ["is", "missing"]
    or words.any(word => word is "" | "and" | "or" | "=" | "<" | ">=")
    or name.char_list().any(character => character == '"' or character.is_unsafe_to_print())
}

// Writes a JSON string. It also escapes the characters that a report's table would drop or replace.
pub fn quoted(name: Str) -> Text {
  var text = ""
  for character in json.quote(name).chars {
    if character.is_unsafe_to_print() {
      for unit in "{character}".to_utf16() { text.add("\\u{Int(unit).hex(4)}") }
    } else {
      text.push_char(character)
    }
  }

  text
}
