// Decides which calls are similar: those that differ only in the values in their names.
import unicode
import uuid
import ./span { Span, label }

// Two spans are similar if they have the same kind.
pub data Kind { service: Text, pattern: Text }

pub Kind is Ordered

pub fn Kind.of(span: Span) -> Kind {
  Kind { service: span.service, pattern: pattern_of(span.name) }
}

pub fn Kind.label(self) -> Text { label(@service, @pattern) }

const uuid_size = 36

// A shorter word of hex digits, such as "ec2" or "b2b", is likelier to be a name than an id.
const min_hex_id_size = 8

const exponent_marks = ascii_set("Ee")

// SQL writes some strings with a letter in front, as in N'Köln'.
const string_prefixes = ascii_set("BENXbenx")
const leads_to_a_string = ascii_set(" \t\n=<>(,")

// Replaces each value with "?". A list of values becomes a single "?", however long it is.
fn pattern_of(name: Str) -> Text {
  var pattern = "", at = 0
  while at < name.size {
    if (string_size(name[..at], name[at..]) else value_size(name[at..])) is some(size) {
      add_value(edit pattern, name[at..at + size])
      at += size
    } else {
      (symbol, size) = name.bytes.decode_char(at) else panic("a name is read by whole characters")
      end = at + if is_in_word(symbol) { word_size(name[at..]) } else { size }
      pattern.add(name[at..end])
      at = end
    }
  }

  pattern
}

// Adds a "?" for the value, unless it joins the value before it. Two values join if there's nothing
// between them, or only a point, a sign or a comma.
fn add_value(edit pattern: Text, value: Str) {
  // The exception is a written "?" directly after a value, or /items/42?a would look like
  // /items/?a.
  if value == "?" and pattern.ends_with("?") { return pattern.push('?') }

  drop_point_and_sign(edit pattern)
  drop_comma_after_value(edit pattern)
  if not pattern.ends_with("?") { pattern.push('?') }
}

// A point or a sign is part of the value that comes next, unless it follows a word as in "item-7".
// This is also what joins the parts of 1.5e-7.
fn drop_point_and_sign(edit pattern: Text) {
  for symbol in [".", "-", "+"] {
    if pattern.strip_suffix(symbol) is some(rest) and not ends_in_word(rest) { _ = pattern.pop() }
  }
}

// Any spaces around the comma go too.
fn drop_comma_after_value(edit pattern: Text) {
  if pattern.trim_end().strip_suffix(",") is some(list) and list.trim_end().ends_with("?") {
    pattern.truncate(list.trim_end().size)
  }
}

// Returns the size of the quoted string that the text starts with, if it starts with one. A doubled
// quote ends one string and starts the next, and the two become one value.
fn string_size(before: Str, text: Str) -> Int? {
  prefix = Int(text.get(0) is some(first) and string_prefixes.has(first))
  if text.get(prefix) != '\'' { return none }
  if ends_in_word(before) or before.ends_with(`\`) { return none }

  var end = prefix + 1
  loop {
    quote = end + (try text[end..].find('\''))
    end = quote + 1
    if not starts_with_letter_or_digit(text[end..]) { return end }

    // The quote runs into a word. If it's where a string would start, as in `= 'x`, the first quote
    // was a stray. To end here would hide all that's between them, and make other calls similar.
    before_quote = text[quote - 1]
    if leads_to_a_string.has(before_quote) { return none }

    // The string goes on past an escaped quote, as in 'O\'Neil'.
    is_escaped = before_quote == '\\'
    if not is_escaped { return end }
  }
}

// Returns the size of the unquoted value that the text starts with, if it starts with one.
fn value_size(text: Str) -> Int? {
  if text.starts_with("?") { return 1 }
  if text.bytes.slice(0, uuid_size) is some(start) and uuid.parse(start) is not none {
    return uuid_size
  }

  sigil = Int(text.starts_with("$"))  // SQL numbers its parameters as in $1.
  size = sigil + word_size(text[sigil..])
  word = text[sigil..size]
  is_hex_id = word.size >= min_hex_id_size and is_digits(word, 16)
  if is_hex_id or is_number(word, text[size..]) { size } else { none }
}

fn is_number(word: Str, after: Str) -> Bool {
  if word.strip_prefix("0x") is some(digits) { return is_digits(digits, 16) }

  (whole, exponent) = word.cut_in(exponent_marks)
  is_digits(whole, 10) and match exponent {
    none => true
    some("") => after.bytes is ['-' | '+', '0'..='9', ..]
    some(digits) => is_digits(digits, 10)
  }
}

fn is_digits(text: Str, radix: Int) -> Bool {
  not text.is_empty() and text.bytes.all(byte => byte.to_digit(radix) is not none)
}

fn word_size(text: Str) -> Int {
  var size = 0
  for symbol in text.chars {
    if not is_in_word(symbol) { break }
    size += symbol.utf8_size()
  }

  size
}

fn ends_in_word(text: Str) -> Bool {
  var rest = text
  rest.next_back() is some(last) and is_in_word(last)
}

// Digits inside a word aren't a value, so a word has to take in all that a script writes within
// one. That's more than letters and digits, since a combining accent or a vowel sign is neither.
fn is_in_word(symbol: Char) -> Bool {
  if Int(symbol) < 128 { return u8(Int(symbol)).is_letter() or symbol.is_digit() }
  not (symbol.is_space() or unicode.is_punctuation_or_symbol(symbol))
}

// This is stricter than `is_in_word`, because it judges what begins after a quote. A mark or a sign
// such as ² can carry a word on, but doesn't begin one, so a quote before it just ends its string.
fn starts_with_letter_or_digit(text: Str) -> Bool {
  text.bytes.decode_char(0) is some((first, _))
    and (unicode.is_letter(first) or unicode.is_digit(first))
}
