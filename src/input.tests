// Returns what the user is told about a line, or "" if it's valid.
fn problem(line: Str) -> Text {
  _ = parse_span(line, :ms) catch e { return "{e}" }
  ""
}

test "every field is read, and unknown ones are ignored" {
  line =
    `{"trace":"t","id":"b","parent":"a","service":"db","name":"get","start":1,"end":2.5,"x":[]}`
  expect parse_span(line, :ms) == Span {
    trace: "t",
    id: "b",
    parent: "a",
    service: "db",
    name: "get",
    time: Interval { start: 1000, end: 2500 },
  }
}

test "a parent that's left out, null or empty is no parent" {
  parent = each("", `"parent":null,`, `"parent":"",`)
  line = `{"trace":"t","id":"a",` + parent + `"name":"get","start":0,"end":0}`
  expect parse_span(line, :ms).parent is none
}

test "an id may be a number of any size" {
  line = `{"trace":7,"id":18446744073709551615,"parent":1,"name":"get","start":0,"end":0}`
  read = parse_span(line, :ms)
  expect read.trace == "7" and read.id == "18446744073709551615" and read.parent == "1"
}

test "a timestamp may have any offset, and is rounded to a microsecond" {
  line = `{"trace":"t","id":"a","name":"get","start":"1970-01-01T01:00:01+01:00",`
    + `"end":"1970-01-01T00:00:01.0000015Z"}`
  expect parse_span(line, :ms).time == Interval { start: 1_000_000, end: 1_000_002 }
  expect time_of_timestamp("1970-01-01T00:00:00.000001499Z") == 1
  expect time_of_timestamp("9999-12-31T23:59:59.999999999Z") == 253_402_300_800_000_000
  expect time_of_timestamp("9999-12-31T23:59:59-01:00") is none
}

test "a number is rounded to the nearest microsecond" {
  expect time_of_number("1799193600123456789", :ns) == 1_799_193_600_123_457
  expect time_of_number("1.7991936e9", :s) == 1_799_193_600_000_000
  expect time_of_number("0.30000000000000004", :ms) == 300
  expect time_of_number("0.29999999999999999", :ms) == 300
  expect time_of_number("0.5", :us) == 1 and time_of_number("0.49", :us) == 0
  expect time_of_number("-2", :ms) == -2000
  expect time_of_number("1e-999", :s) == 0 and time_of_number("0e999", :s) == 0
  expect time_of_number("1e999", :ns) is none and time_of_number("999999999999999999", :us) is none
}

test "a whole number of microseconds is read exactly in each unit" (micros: Time) {
  unit = each(Unit.all)
  expect time_of_number("{micros}e{-unit.places}", unit) == micros
}

test "a line that isn't a span is refused with the reason" {
  expect problem(`{"id":"a","name":"get","start":0,"end":1}`) == `"trace": is needed`
  expect problem(`{"trace":"t","id":"","name":"get","start":0,"end":1}`) == `"id": can't be empty`
  expect problem(`{"trace":"t","id":"a","name":"get","start":0}`) == `"end": is needed`
  expect problem(`{"trace":"t","id":"a","name":"get","start":2,"end":1}`)
    == `"end": is before the start`
  expect problem(`{"trace":"t","id":"a","name":"get","start":0.002,"end":0.001}`)
    == `"end": is before the start`
  expect problem(`{"trace":"t","id":"a","name":"get","start":"noon","end":1}`)
    == `"start": has to be a number or an RFC 3339 timestamp`
  expect problem(`{"trace":"t","id":"a","name":"get","start":0,"end":1799193600123456}`)
    == `"end": is too large for a time in ms: check --unit`
  expect problem(`{"trace":"t","id":"a","parent":true,"name":"get","start":0,"end":1}`) != ""
  expect problem(each("[]", "7", `{"trace":`)) != ""
}

// Each of a span's own fields, with a value for it, and another way that JSON can spell its name.
table OwnField | value: Str | escaped: Str {
  trace        | `"t"`      | `\u0074race`
  id           | `"b"`      | `\u0069d`
  parent       | `"a"`      | `\u0070arent`
  service      | `"db"`     | `\u0073ervice`
  name         | `"get"`    | `\u006eame`
  start        | `1`        | `\u0073tart`
  end          | `2`        | `\u0065nd`
}

table IgnoredKey | written: Str {
  tags           | "tags"
  escaped        | `\u0074ags`
  empty          | ""
  upper          | "ID"
}

// Inside an ignored field, any key may repeat, even one that a span has.
type Key = ignored(IgnoredKey) | own(OwnField)
type Value = null | number(u8) | list(List<Value>) | object(List<(Key, Value)>)

fn Value.written(self) -> Text {
  match self {
    :null => "null"
    :number(number) => "{number}"
    :list(items) => "[{items.map(item => item.written()).join(",")}]"
    :object(members) => object_of(members.map(((key, value)) => match key {
      :ignored(ignored) => member(ignored.written, value.written())
      :own(field) => member(field.name, value.written())
    }))
  }
}

fn member(key: Str, value: Str) -> Text { "\"{key}\":{value}" }

fn object_of(members: [Text]) -> Text { `{` + members.join(",") + `}` }

// Returns a span's line, with each of these members put in somewhere.
fn line_with(added: [(u8, Text)]) -> Text {
  var members = OwnField.all.map(field => member(field.name, field.value))
  for (at, written) in added { members.insert(Int(at) % (members.size + 1), written) }
  object_of(members)
}

test "ignored fields never change a span, whatever they hold and however they repeat" (
  ignored: List<(u8, IgnoredKey, Value)>,
) {
  added = ignored.map(((at, key, value)) => (at, member(key.written, value.written())))
  expect parse_span(line_with(added), :ms) == parse_span(line_with([]), :ms)
}

test "an ignored field may be nested to any depth, and repeat a key there" {
  depth = each(0, 98, 99, 100, 20_000)
  nested = "[".repeat(depth) + `{"a":1,"a":2}` + "]".repeat(depth)
  expect problem(line_with([(0, member("tags", nested))])) == ""
}

test "a repeat of a span's own field is refused by name, however it's written" (at: u8) {
  field = each(OwnField.all)
  repeat = member(each(field.name, field.escaped), each(field.value, "null"))
  expect problem(line_with([(at, repeat)])) == "\"{field.name}\": is given more than once"
}
