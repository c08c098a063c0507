// What a shape's summary and a page's have in common: the line of durations, and their lists of
// kinds of call.
import unicode
import ./interval { as_milliseconds }
import ./kind { Kind }
import ./runs { Run, combined_saving }

// There's a length for each request, longest first.
pub fn durations(lengths: [Int]) -> Text {
  slowest = as_milliseconds(lengths[0])
  if lengths.size == 1 { return "1 request, of {slowest} ms" }

  median = (lengths[(lengths.size - 1) / 2] + lengths[lengths.size / 2]) / 2
  "{lengths.size.with_commas()} requests, median {as_milliseconds(median)} ms, slowest {slowest} ms"
}

pub fn percentage(part: i128, whole: i128) -> Text {
  percent = part.mul_div(100, whole, :half_up) else panic("the whole has this part in it")
  "{percent}%"
}

// The kind with the largest amount comes first. Ties go by the service and then the name.
pub fn rank_kinds<T: Copy>(totals: Map<Kind, T>, amount: fn(T) -> i128) -> List<(Kind, T)> {
  var ranked = totals.map((kind, total) => (kind, total))
  ranked.sort_by(((kind, total)) => (-amount(total), kind))
  ranked
}

// A row's figures are aligned to the right, and the words that follow them to the left.
pub data ListRow { figures: List<Text>, words: List<Text> }

// Returns the heading and an indented table, or nothing if there are no rows.
pub fn list_under(heading: Str, rows: [ListRow]) -> Text {
  first = rows.first() else return ""
  indent: List<Text> = [""]
  alignments = List.filled(indent.size + first.figures.size, unicode.Align.right)
  "{heading}:\n"
    + unicode.format_table(rows.map(row => indent + row.figures + row.words), alignments)
}

// What the runs of one kind of call add up to.
pub data Tally { requests: Size = 0, longest: Size = 0, saving: i128 = 0 }

// `runs` has each request's.
pub fn tally_runs(runs: [List<Run>]) -> Map<Kind, Tally> {
  var tallies = Map<Kind, Tally>()
  for request_runs in runs {
    for kind, similar in request_runs.group_by(run => run.kind()) {
      edit tally = tallies.get_or_insert(kind, Tally {})
      tally.requests += 1
      for run in similar { tally.longest = max(tally.longest, run.calls.size) }
      tally.saving += combined_saving(similar)
    }
  }

  tallies
}

// Lists each kind of call that has a run, the largest saving first. `runs` has each request's, and
// `figures` is given a kind with its saving over all of them.
pub fn savings_list(
  heading: Str,
  runs: [List<Run>],
  figures: fn(Kind, i128) -> List<Text>,
) -> Text {
  rows = rank_kinds(tally_runs(runs), tally => tally.saving).map(((kind, tally)) => ListRow {
    figures: figures(kind, tally.saving),
    words: [
      "up to {tally.longest.with_commas()} in a row",
      "in {tally.requests.with_noun("request", "requests")}",
      kind.label(),
    ],
  })

  list_under(heading, rows)
}
