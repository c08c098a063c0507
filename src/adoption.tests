import ./samples { sample }
import ./span { Span }

// Says what happens to each lost parent's children, as in "x:a y:ambiguous".
fn verdicts(spans: [Span]) -> Text {
  lineage = Lineage(spans)
  parts = judge_families(lineage).map(family => match family.verdict {
    :adopted(parent) => "{family.lost_id}:{lineage.spans[parent].id}"
    :refused(refusal) => "{family.lost_id}:{refusal.name}"
  })

  parts.join(" ")
}

test "the one span that encloses an orphan adopts it" {
  others = [sample("a", "", 0, 100), sample("b", "a", 10, 30)]
  expect verdicts(others + [sample("o", "x", 20, 40)]) == "x:a"
  expect verdicts(others + [sample("o", "x", 0, 100)]) == "x:a"
}

test "an orphan that nothing encloses isn't adopted" {
  expect verdicts([sample("a", "", 0, 100), sample("o", "x", 50, 101)]) == "x:not_enclosed"
  expect verdicts([sample("o", "x", 50, 60)]) == "x:not_enclosed"
}

test "an orphan that two spans enclose isn't adopted, even if one is above the other" {
  second = sample("b", each("", "a"), 10, 90)
  expect verdicts([sample("a", "", 0, 100), second, sample("o", "x", 20, 30)]) == "x:ambiguous"
}

test "an orphan's siblings and descendants aren't plausible parents" {
  family = [sample("o", "x", 20, 30), sample("c", "o", 20, 30), sample("s", "x", 10, 40)]
  expect verdicts(family) == "x:not_enclosed"
  expect verdicts(family + [sample("a", "", 0, 100)]) == "x:a"
}

test "siblings are never split between parents" {
  spans = [sample("a", "", 0, 50), sample("o", "x", 10, 20), sample("p", "x", 60, 70)]
  expect verdicts(spans) == "x:not_enclosed"
  expect verdicts(spans + [sample("b", "", 50, 100)]) == "x:not_enclosed"
}

test "an orphan may adopt another, but two never adopt each other" {
  expect verdicts([sample("o", "x", 0, 9), sample("p", "y", 1, 9)]) == "x:not_enclosed y:o"
  expect verdicts([sample("o", "x", 0, 9), sample("p", "y", 0, 9)]) == "x:would_loop y:would_loop"
}

test "a loop through the orphans' descendants is refused too" {
  spans = [
    sample("o", "x", 10, 20),
    sample("c", "o", 50, 80),
    sample("p", "y", 60, 70),
    sample("d", "p", 0, 30),
  ]

  expect verdicts(spans) == "x:would_loop y:would_loop"
}
