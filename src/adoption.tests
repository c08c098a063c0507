import ./samples { Service, callers_of, sample, span_of }
import ./span { Span }

// Says what happens to each lost parent's children, as in "x:a y:ambiguous".
fn verdicts(spans: [Span], callers: [(Service, Service)] = []) -> Text {
  lineage = Lineage(spans, callers_of(callers))
  parts = judge_families(lineage).map(family => match family.verdict {
    :adopted(parent) => "{family.lost_id}:{lineage.spans[parent].id}"
    :refused(refusal) => "{family.lost_id}:{refusal.name}"
  })

  parts.join(" ")
}

test "the one span that encloses an orphan adopts it" {
  others = [sample("a", "", 0, 100), sample("b", "a", 10, 30)]
  expect verdicts(others + [sample("o", "x", 20, 40)]) == "x:a"
  expect verdicts(others + [sample("o", "x", 0, 100)]) == "x:a"
}

test "an orphan that nothing encloses isn't adopted" {
  expect verdicts([sample("a", "", 0, 100), sample("o", "x", 50, 101)]) == "x:not_enclosed"
  expect verdicts([sample("o", "x", 50, 60)]) == "x:not_enclosed"
}

test "an orphan that two spans enclose isn't adopted, even if one is above the other" {
  second = sample("b", each("", "a"), 10, 90)
  expect verdicts([sample("a", "", 0, 100), second, sample("o", "x", 20, 30)]) == "x:ambiguous"
}

test "an orphan's siblings and descendants aren't plausible parents" {
  family = [sample("o", "x", 20, 30), sample("c", "o", 20, 30), sample("s", "x", 10, 40)]
  expect verdicts(family) == "x:not_enclosed"
  expect verdicts(family + [sample("a", "", 0, 100)]) == "x:a"
}

test "siblings are never split between parents" {
  spans = [sample("a", "", 0, 50), sample("o", "x", 10, 20), sample("p", "x", 60, 70)]
  expect verdicts(spans) == "x:not_enclosed"
  expect verdicts(spans + [sample("b", "", 50, 100)]) == "x:not_enclosed"
}

test "an orphan may adopt another, but two never adopt each other" {
  expect verdicts([sample("o", "x", 0, 9), sample("p", "y", 1, 9)]) == "x:not_enclosed y:o"
  expect verdicts([sample("o", "x", 0, 9), sample("p", "y", 0, 9)]) == "x:would_loop y:would_loop"
}

test "a loop through the orphans' descendants is refused too" {
  spans = [
    sample("o", "x", 10, 20),
    sample("c", "o", 50, 80),
    sample("p", "y", 60, 70),
    sample("d", "p", 0, 30),
  ]

  expect verdicts(spans) == "x:would_loop y:would_loop"
}

// A page, its call to the cart, and a query that both of them enclose.
fn lost_query() -> List<Span> {
  [
    span_of("web", "a", "", 0, 100),
    span_of("cart", "b", "a", 10, 90),
    span_of("db", "o", "x", 20, 30),
  ]
}

test "only the spans of an orphan's own caller are plausible, even if there are none" {
  expect verdicts(lost_query(), [(:db, :cart)]) == "x:b"
  expect verdicts(lost_query(), [(:db, :web)]) == "x:a"
  expect verdicts(lost_query(), [(:db, :db)]) == "x:not_enclosed"
  expect verdicts(lost_query(), [(:cart, :web)]) == "x:ambiguous"
}

test "an orphan that two of its caller's spans enclose isn't adopted" {
  (start, end) = each((15, 40), (20, 30))
  second = span_of("cart", "z", each("a", "b"), start, end)
  expect verdicts(lost_query() + [second], [(:db, :cart)]) == "x:ambiguous"
}

test "a caller's span isn't plausible if it's below the lost parent" {
  expect verdicts(lost_query() + [span_of("cart", "c", "o", 20, 30)], [(:db, :cart)]) == "x:b"
}

test "a caller's span is found among any number of longer ones" {
  crowd = List.filled_by(9, n => span_of("web", "{n}", "a", 2 * n, 99))
  expect verdicts(lost_query() + crowd, [(:db, :cart)]) == "x:b"
}

test "siblings of different services are adopted together or not at all" {
  spans = lost_query() + [span_of("web", "p", "x", 40, 50)]
  expect verdicts(spans, [(:db, :cart), (:web, :cart)]) == "x:b"
  expect verdicts(spans, [(:db, :cart), (:web, :web)]) == "x:not_enclosed"
  expect verdicts(spans, [(:db, :cart)]) == "x:ambiguous"
}

test "a caller that would close a loop undoes the other adoption on it" {
  spans = [
    span_of("web", "a", "", 0, 30),
    span_of("db", "o", "x", 10, 20),
    span_of("db", "c", "o", 50, 80),
    span_of("web", "p", "y", 60, 70),
    span_of("cart", "d", "p", 0, 30),
  ]

  expect verdicts(spans) == "x:ambiguous y:c"
  expect verdicts(spans, [(:db, :cart)]) == "x:would_loop y:would_loop"
}
