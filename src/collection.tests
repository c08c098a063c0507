import random
import ./samples { Sketch, sample, span_of }

fn collect(records: [Span]) -> Collection {
  var collection = Collection {}
  for record in records { _ = collection.add(record) }
  collection
}

test "a span that was recorded twice is kept once" {
  var collection = Collection {}
  expect collection.add(sample("a", "", 0, 5)) == :new
  expect collection.add(sample("a", "", 0, 5)) == :copy_of_earlier
  expect collection.requests["t"].values() == [sample("a", "", 0, 5)]
}

test "the same id in two requests is two spans" {
  first = sample("a", "", 0, 5)
  expect collect([first, Span { ..first, trace: "u" }]).requests.keys() == ["t", "u"]
}

test "of two records that disagree, the longer is kept" {
  short = sample("a", "", 0, 5)
  long = sample("a", "", 0, 9)
  (first, second) = each((short, long), (long, short))
  var collection = collect([first])
  expect collection.add(second) == :conflicts_with_earlier
  expect collection.requests["t"].values() == [long]
}

test "of two records that are equally long, the later start wins, and then the texts decide" {
  loser = span_of("db", "a", "p", 1, 5, "get")
  winner = each(
    sample("a", "", 2, 6, "add"),
    sample("a", "q", 1, 5, "add"),
    Span { ..loser, service: "web", name: "add" },
    Span { ..loser, name: "put" },
  )

  expect collect(each([loser, winner], [winner, loser])).requests["t"].values() == [winner]
}

test "the order of the records doesn't matter" (sketches: List<Sketch>, seed: u64) {
  var records = sketches.map(sketch => sketch.span()), rng = random.new(seed)
  in_order = collect(records)
  rng.shuffle(edit records)
  expect collect(records).requests == in_order.requests
}
