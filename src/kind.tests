import ./samples { sample }

test "numbers, ids and quoted strings are values" {
  expect pattern_of("GET /users/42/orders?page=7") == "GET /users/?/orders?page=?"
  expect pattern_of("GET user_42:5f3a9c01d2") == "GET user_?:?"
  expect pattern_of("GET /f/123e4567-e89b-12d3-a456-426614174000.png") == "GET /f/?.png"
  expect pattern_of("WHERE name = 'O''Brien' AND city = 'Köln'") == "WHERE name = ? AND city = ?"
}

test "a hex id has at least eight digits" { expect pattern_of("5f3a9c0 5f3a9c01") == "5f3a9c0 ?" }

test "a list of values is one value" {
  list = each("1", "1, 2, 3", "'a','b'", "$1, $2", "?, ?", "?,?", "?1, ?2", "1, ?")
  expect pattern_of("WHERE id IN ({list})") == "WHERE id IN (?)"
}

test "names stay as they are" {
  name = each("", "s3 GET /v2/ec2", `SELECT "items"`, "can't and won't", "open 'quote", "größe1 $")
  expect pattern_of(name) == name
}

test "what only resembles a number stays as it is" {
  name = each("e5 5e 5e-x 1e5e 0x 0xyz", "a - b + c. d", "नमस्ते5")
  expect pattern_of(name) == name
}

test "unquoted timestamps are similar only if they differ just in numbers that stand alone" {
  expect pattern_of("slot 2027-01-06T10:{each("00", "20")}:00Z") == "slot ?-06T10:?:00Z"
  expect pattern_of("slot 2027-01-06T11:00:00Z") == "slot ?-06T11:?:00Z"
}

test "calls to different services aren't similar" {
  call = sample("a", "", 0, 1, "GET 1")
  expect Kind.of(call) == Kind.of(Span { ..call, name: "GET 2" })
  expect Kind.of(call) != Kind.of(Span { ..call, service: "cache" })
  expect Kind.of(call) != Kind.of(Span { ..call, name: "SET 1" })
}

test "any name has a pattern, and it's no longer" (name: Text) {
  expect pattern_of(name).size <= name.size
}

test "what's between two strings isn't taken for a string" {
  first = each("N''", "N'Room 5'", `'O\'Neil.'`, "'90s")
  expect pattern_of("SELECT {first} FROM users WHERE b = 'x'").contains("FROM users")
}

test "a string needs no space after it" { expect pattern_of("a='5%'AND b='%x'") == "a=?AND b=?" }

test "a combining accent or a ² carries a word on, but doesn't begin one after a quote" {
  symbol = each("\u{301}", "²")
  expect pattern_of("a{symbol}5") == "a{symbol}5"
  expect pattern_of(`'a\'` + "{symbol} b'") == "?{symbol} b'"
}

table Piece | written: Str {
  letter    | "n"
  digit     | "5"
  accent    | "é"
  space     | " "
  percent   | "%"
  comma     | ","
  backslash | `\`
  doubled   | "''"
  escaped   | `\'s`
}

table Prefix | written: Str {
  plain      | ""
  national   | "N"
  escapes    | "E"
  hex        | "x"
  bits       | "b"
}

data Quoted { prefix: Prefix, pieces: List<Piece> }

fn Quoted.written(self) -> Text {
  "{@prefix.written}'{@pieces.map(piece => piece.written).join("")}'"
}

test "each string is one value, whatever it holds, and the rest of the name stays" (
  strings: List<Quoted>,
) {
  (before, after) = each(("a = ", " AND "), ("f(", ") "), ("user's ", "; "))
  name = strings.map(string => "{before}{string.written()}{after}").join("")
  expect pattern_of(name) == "{before}?{after}".repeat(strings.size)
}

test "a number is one value, with its sign, its fraction and its exponent" {
  number = each("10.5", "-1", "-0.12", ".5", "1e5", "1.2345678e-07", "0x1f2e3d4c")
  expect pattern_of("GET /near?lat={number}&n=1") == "GET /near?lat=?&n=?"
}

test "a list is one value, however it's spaced" {
  list = each("1.5, 2.5", "-1, -2", "? , ? , ?", "1,\n  2")
  expect pattern_of("WHERE id IN ({list})") == "WHERE id IN (?)"
}

test "punctuation beyond ASCII isn't part of a word" {
  expect pattern_of("用户：42 «7»") == "用户：? «?»"
}

type Number = whole(Int) | fraction(Int, u32) | scientific(Int, u32, i16) | hex(u32)

fn Number.written(self) -> Text {
  match self {
    :whole(whole) => "{whole}"
    :fraction(whole, part) => "{whole}.{part}"
    :scientific(whole, part, power) => "{whole}.{part}{if power > 9 { "E+" } else { "e" }}{power}"
    :hex(bits) => "0x{bits.hex(1)}"
  }
}

test "names that differ only in their numbers have one pattern" (
  first: Number,
  others: List<Number>,
) {
  (before, after) =
    each(("", ""), ("IN (", ")"), ("lat=", "&lon"), ("item-", "/a"), ("用户：", "。"))
  comma = each(",", ", ", " , ", ",\n\t")
  numbers = ([first] + others).map(number => number.written()).join(comma)
  expect pattern_of("{before}{numbers}{after}") == "{before}?{after}"
}

// A piece of a URL, and how a pattern shows it.
table Part  | written: Str                           | shown: Str {
  nothing   | ""                                     | ""
  word      | "products"                             | "products"
  number    | "42"                                   | "?"
  fraction  | "-1.5"                                 | "?"
  hex_id    | "5f3a9c01"                             | "?"
  long_id   | "123e4567-e89b-12d3-a456-426614174000" | "?"
  quoted    | "'a'"                                  | "?"
  list      | "1,2"                                  | "?"
  parameter | "?"                                    | "?"
  numbered  | "?1"                                   | "?"
}

test "each value of a URL shows in its pattern, and so does the ? of its query string" (
  path: List<Part>,
  query: List<Part>,
) {
  written = path.map(part => "/{part.written}").join("")
  shown = path.map(part => "/{part.shown}").join("")
  written_query = query.map(part => "key={part.written}").join("&")
  shown_query = query.map(part => "key={part.shown}").join("&")
  expect pattern_of("GET {written}") == "GET {shown}"
  expect pattern_of("GET {written}?{written_query}") == "GET {shown}?{shown_query}"
}

table Symbol  | written: Str {
  quote       | "'"
  backslash   | `\`
  space       | " "
  prefix      | "N"
  letter      | "z"
  punctuation | "%"
}

test "quotes are read alike beside the letters, digits and punctuation of any script" (
  symbols: List<Symbol>,
) {
  name = symbols.map(symbol => symbol.written).join("")
  for other in ["é", "É", "ж", "名", "ع", "𐐀", "٣", "５"] {
    expect pattern_of(name.replace("z", other)) == pattern_of(name).replace("z", other)
  }

  for other in ["»", "。", "€", "🙂", "\u{a0}"] {
    expect pattern_of(name.replace("%", other)) == pattern_of(name).replace("%", other)
  }
}
