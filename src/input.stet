// Reads a span from a line of JSON.
import decimal
import json
import time
import ./interval { Interval, Time }
import ./span { Span }

// What a time counts if it's a number. One of them is 10^`places` microseconds.
pub table Unit | places: Int {
  s            | 6
  ms           | 3
  us           | 0
  ns           | -3
}

type Field = trace | id | parent | service | name | start | end

// An ignored field may hold any JSON, so it mustn't be refused for its keys or its depth.
const any_json = json.Options { allow_duplicates: true, keep_deeper_raw: true }

// Fails with a json.Error, which names the field that's wrong. Unknown fields are ignored.
pub fn parse_span(line: [u8], unit: Unit) -> Span {
  document = json.parse_with(line, any_json)
  record = document.root()
  refuse_repeated_fields(record)
  trace = read_id(record.at("trace"))
  id = read_id(record.at("id"))
  parent = read_parent(record.at("parent"))
  service = record.at("service").opt_text() else ""
  name = record.at("name").text()
  start = read_time(record.at("start"), unit)
  end = read_time(record.at("end"), unit)
  if end < start { fail record.at("end").error("is before the start") }

  Span { trace, id, parent, service, name, time: Interval { start, end } }
}

// If one of a span's own fields is given twice, there's no telling which value was meant.
fn refuse_repeated_fields(record: json.Node) {
  members = record.as_object() else return
  var is_given = [false; Field.all.size]
  for member in members {
    field = Field.from_name(member.name) else continue
    if is_given[Int(field)] { fail record.at(field.name).error("is given more than once") }
    is_given[Int(field)] = true
  }
}

// A number is kept as it's written, so an id of 64 bits or more isn't rounded.
fn read_id(field: json.Node) -> Text {
  if field.value() is :number(digits) { return digits }
  id = field.text()
  if id.is_empty() { fail field.error("can't be empty") }
  id
}

// Tracers write "no parent" in three ways: by leaving it out, as null, and as an empty text.
fn read_parent(field: json.Node) -> Text? {
  if not field.has_value() or field.as_text() == "" { none } else { read_id(field) }
}

fn read_time(field: json.Node, unit: Unit) -> Time {
  match field.value() {
    :number(number) => time_of_number(number, unit)
      else fail field.error("is too large for a time in {unit}: check --unit")
    :missing => fail field.error("is needed")
    else => time_of_timestamp(field.as_text())
      else fail field.error("has to be a number or an RFC 3339 timestamp")
  }
}

// Rounds to the nearest microsecond. It works on the digits, since a float can't hold today's date
// in nanoseconds. Returns none if the time is out of range.
fn time_of_number(number: Str, unit: Unit) -> Time? {
  written = decimal.split(number) else panic("a JSON number is a decimal")
  (digits, scale) = written.significant()

  // This is how many digits the time has in tenths of a microsecond.
  digit_count = digits.size + scale + unit.places + 1
  if digits.is_empty() or digit_count <= 0 { return 0 }
  if digit_count > 19 { return none }

  tenths = try digits.first_bytes(digit_count).pad_end(digit_count, '0').to_int()
  micros = tenths / 10 + Int(tenths % 10 >= 5)
  Time.of(if written.is_negative { -micros } else { micros })
}

fn time_of_timestamp(text: Str?) -> Time? {
  timestamp = time.Timestamp.parse(try text) catch _ { return none }
  (seconds, nanos) = timestamp.to_parts()
  Time(seconds * 1_000_000 + (nanos + 500) / 1000)
}
