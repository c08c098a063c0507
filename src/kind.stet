// Decides which calls are similar: those that differ only in the values in their names.
import uuid
import ./span { Span, label }

// Two spans are similar if they have the same kind.
pub data Kind { service: Text, pattern: Text }

pub Kind is Ordered

pub fn Kind.of(span: Span) -> Kind {
  Kind { service: span.service, pattern: pattern_of(span.name) }
}

pub fn Kind.label(self) -> Text { label(@service, @pattern) }

const uuid_size = 36

// A shorter word of hex digits, such as "ec2" or "b2b", is likelier to be a name than an id.
const min_hex_id_size = 8

// SQL writes some strings with a letter in front, as in N'Köln'.
const string_prefixes = ascii_set("BENXbenx")
const leads_to_a_string = ascii_set(" \t\n=<>(,")

// Replaces each value with "?". A list of values becomes a single "?", however long it is.
fn pattern_of(name: Str) -> Text {
  var pattern = "", at = 0
  while at < name.size {
    if (string_size(name[..at], name[at..]) else value_size(name[at..])) is some(size) {
      add_value(edit pattern)
      at += size
    } else {
      end = at + max(word_size(name[at..]), 1)
      pattern.add(name[at..end])
      at = end
    }
  }

  pattern
}

fn add_value(edit pattern: Text) {
  if pattern.ends_with("?, ") { pattern.truncate(pattern.size - 2) }
  if pattern.ends_with("?,") { pattern.truncate(pattern.size - 1) }
  if not pattern.ends_with("?") { pattern.push('?') }
}

// Returns the size of the quoted string that the text starts with, if it starts with one. A doubled
// quote ends one string and starts the next, and the two become one value.
fn string_size(before: Str, text: Str) -> Int? {
  prefix = Int(text.get(0) is some(first) and string_prefixes.has(first))
  if text.get(prefix) != '\'' { return none }
  if before.bytes.last() is some(last) and (is_in_word(last) or last == '\\') { return none }

  var end = prefix + 1
  loop {
    end += (try text[end..].find('\'')) + 1
    if not (text.get(end) is some(next) and (next.is_letter() or next.is_digit())) { return end }

    // The quote runs into a word. If it's where a string would start, as in `= 'x`, the first quote
    // was a stray. To end here would hide all that's between them, and make other calls similar.
    if leads_to_a_string.has(text[end - 2]) { return none }
    if text[end - 2] != '\\' { return end }
  }
}

// Returns the size of the unquoted value that the text starts with, if it starts with one.
fn value_size(text: Str) -> Int? {
  if text.starts_with("?") { return 1 }
  if text.bytes.slice(0, uuid_size) is some(start) and uuid.parse(start) is not none {
    return uuid_size
  }

  sigil = Int(text.starts_with("$"))  // SQL numbers its parameters as in $1.
  word = text[sigil..].bytes[..word_size(text[sigil..])]
  is_number = word.all(byte => byte.is_digit())
  is_hex_id = word.size >= min_hex_id_size and word.all(byte => byte.to_digit(16) is not none)
  if word.size > 0 and (is_number or is_hex_id) { sigil + word.size } else { none }
}

fn word_size(text: Str) -> Int {
  text.bytes.find_where(byte => not is_in_word(byte)) else text.size
}

// Bytes beyond ASCII count as letters, so that a name is never cut inside a character.
fn is_in_word(byte: u8) -> Bool { byte >= 128 or byte.is_letter() or byte.is_digit() }
