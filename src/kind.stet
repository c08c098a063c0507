// Decides which calls are similar: those that differ only in the values in their names.
import uuid
import ./span { Span, label }

// Two spans are similar if they have the same kind.
pub data Kind { service: Text, pattern: Text }

pub Kind is Ordered

pub fn Kind.of(span: Span) -> Kind {
  Kind { service: span.service, pattern: pattern_of(span.name) }
}

pub fn Kind.label(self) -> Text { label(@service, @pattern) }

const uuid_size = 36

// A shorter word of hex digits, such as "ec2" or "b2b", is likelier to be a name than an id.
const min_hex_id_size = 8

// Replaces each value with "?". A list of values becomes a single "?", however long it is.
fn pattern_of(name: Str) -> Text {
  var pattern = "", at = 0
  while at < name.size {
    if value_size(name[at..]) is some(size) {
      add_value(edit pattern)
      at += size
    } else {
      // A word takes an apostrophe after it along, since that doesn't open a string.
      size = word_size(name[at..])
      end = at + if size == 0 { 1 } else { size + Int(name.get(at + size) == '\'') }
      pattern.add(name[at..end])
      at = end
    }
  }

  pattern
}

fn add_value(edit pattern: Text) {
  if pattern.ends_with("?, ") { pattern.truncate(pattern.size - 2) }
  if pattern.ends_with("?,") { pattern.truncate(pattern.size - 1) }
  if not pattern.ends_with("?") { pattern.push('?') }
}

// Returns the size of the value that the text starts with, if it starts with one.
fn value_size(text: Str) -> Int? {
  if text.starts_with("?") { return 1 }
  if text.starts_with("'") { return (try text[1..].find('\'')) + 2 }
  if text.bytes.slice(0, uuid_size) is some(start) and uuid.parse(start) is not none {
    return uuid_size
  }

  sigil = Int(text.starts_with("$"))  // SQL numbers its parameters as in $1.
  word = text[sigil..].bytes[..word_size(text[sigil..])]
  is_number = word.all(byte => byte.is_digit())
  is_hex_id = word.size >= min_hex_id_size and word.all(byte => byte.to_digit(16) is not none)
  if word.size > 0 and (is_number or is_hex_id) { sigil + word.size } else { none }
}

// Bytes beyond ASCII count as letters, so that a name is never cut inside a character.
fn word_size(text: Str) -> Int {
  text.bytes.find_where(byte => byte < 128 and not (byte.is_letter() or byte.is_digit()))
    else text.size
}
