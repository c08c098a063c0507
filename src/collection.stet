// Gathers scattered records into requests, with one span for each id.
import ./span { Span }

// Each request's spans, by their trace and then by their id.
pub type Collection { pub readonly requests: Map<Text, Map<Text, Span>> = Map() }
  // No span is in the wrong request, or under a second id.
  claim every trace, spans in @requests {
    every id, span in spans { span.trace == trace and span.id == id }
  }
  claim every _, spans in @requests { spans.size > 0 }

pub fn Collection.new() -> Collection { Collection {} }

pub type Outcome = new | copy_of_earlier | conflicts_with_earlier

pub spec fn Collection.find(self, trace: Text, id: Text) -> Span? {
  spans = try @requests.get(trace)
  spans.get(id)
}

pub fn Collection.add(edit self, record: Span) -> Outcome {
  spec earlier = (old self).find(record.trace, record.id)

  // The record's span is there afterward, and no other span is touched.
  claim @find(record.trace, record.id) is some(kept) and (kept == record or kept == earlier)
  claim every trace: Text, id: Text {
    (trace == record.trace and id == record.id) or @find(trace, id) == (old self).find(trace, id)
  }

  // Of two records, the one that's kept is the longer, and isn't chosen by which was read first.
  claim if earlier is some(other) {
    @find(record.trace, record.id) is some(kept)
      and kept.time.length() == max(other.time.length(), record.time.length())
      and kept == if is_preferred(other, record) { other } else { record }
  }

  // The caller is told whenever two different records meet.
  claim (result == :conflicts_with_earlier) == (earlier is not none and earlier != record)

  edit spans = @requests.get_or_insert(record.trace, Map())
  outcome: Outcome = match spans.get(record.id) {
    none => :new
    some(other) if other == record => return :copy_of_earlier
    some(other) if is_preferred(other, record) => return :conflicts_with_earlier
    some(_) => :conflicts_with_earlier
  }

  spans[record.id] = record
  outcome
}

// Of two records of one span, the longer is likelier to be the finished one. Every other field
// breaks ties, so that it doesn't matter which was read first.
fn is_preferred(a: Span, b: Span) -> Bool { rank(a) > rank(b) }

fn rank(record: Span) -> (Int, Int, Bool, Text, Text, Text) {
  (
    record.time.length(),
    record.time.start,
    record.parent is not none,
    record.parent else "",
    record.service,
    record.name,
  )
}

// Any two records that follow each other may be swapped, and the same spans are kept. Swaps lead
// from any order to any other.
pub fn swapping_records_changes_nothing(start: Collection, a: Span, b: Span) -> ProofOnly<Bool> {
  claim result

  var forward = copy start, backward = copy start
  _ = forward.add(a)
  _ = forward.add(b)
  _ = backward.add(b)
  _ = backward.add(a)
  proof_only(every trace: Text, id: Text { forward.find(trace, id) == backward.find(trace, id) })
}
