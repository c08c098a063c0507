// What one request's records and the user say about who called whom, before anything is guessed.
import ./forest { Forest }
import ./loops { is_cut }
import ./span { Span }

// For some services, the only service that calls each. All of the requests share one copy.
pub type Callers = Frozen<Map<Text, Text>>

// A span's node in the forest is its position in `spans`.
pub type Lineage {
  pub readonly spans: List<Span>,
  pub readonly forest: Forest,                  // An orphan is a top here.
  pub readonly orphans: Map<Text, List<Size>>,  // The spans that name each lost parent.
  pub readonly callers: Callers,
}
  claim @forest.places.size == @spans.size
  claim @spans.all_distinct(span => span.id)
  // The spans are in order of their starts. Those that tie are longest first, and then by their
  // ids.
  claim every later, span in @spans {
    every earlier in 0..later { is_listed_before(@spans[earlier], span) }
  }
  // A span is only below the parent that it names.
  claim every node, place in @forest.places {
    if place.parent is some(above) { @spans[node].parent == @spans[above].id }
  }
  // It's always below that parent if it was recorded, unless it's the first span on a loop.
  claim is_cut(@forest.places.map(place => place.parent), recorded_parents(@spans))
  // An orphan names a parent that no span is the record of.
  claim every id, nodes in @orphans {
    nodes.size > 0
      and not @spans.any(span => span.id == id)
      and nodes.all(node => node < @spans.size and @spans[node].parent == id)
  }
  // Every span that names such a parent is an orphan.
  claim every node, span in @spans {
    if span.parent is some(id) and not @spans.any(other => other.id == id) {
      @orphans.get(id) is some(nodes) and nodes.has(node)
    }
  }

spec fn is_listed_before(a: Span, b: Span) -> Bool {
  if a.time.start != b.time.start { return a.time.start < b.time.start }
  if a.time.end != b.time.end { return a.time.end > b.time.end }
  a.id <= b.id
}

// For each span, the position of the one that it names as its parent.
pub spec fn recorded_parents(spans: [Span]) -> [Size?] {
  spans.map(span => position_of(spans, span.parent))
}

spec fn position_of(spans: [Span], id: Text?) -> Size? {
  Size.of(try spans.find_where(span => span.id == id))
}

// The spans as they were recorded, but a parent of zeros is none unless another span has that id.
pub spec fn without_zero_parents(spans: [Span]) -> [Span] {
  spans.map(span => {
    is_root = span.parent is some(id)
      and is_zeros(id)
      and (id == span.id or not spans.any(other => other.id == id))
    if is_root { Span { ..span, parent: none } } else { span }
  })
}

fn is_zeros(id: Str) -> Bool { not id.is_empty() and id.bytes.all(byte => byte == '0') }

// Some tracers give a root a parent of zeros. Only the whole request shows whether that's an id, so
// it can't be decided as a line is read.
fn clear_zero_parents(edit spans: List<Span>) {
  claim spans == without_zero_parents(old spans)

  var zero_ids = Set<Text>()
  for span in spans {
    if is_zeros(span.id) { zero_ids.add(span.id) }
  }

  prove every id: Text {
    zero_ids.has(id) == (is_zeros(id) and spans.any(span => span.id == id))
  }

  spec recorded = spans
  for at, edit span in spans {
    invariant every node, each in spans {
      each == if node < at { without_zero_parents(recorded)[node] } else { recorded[node] }
    }

    if span.parent is some(id) and is_zeros(id) and (id == span.id or not zero_ids.has(id)) {
      span.parent = none
    }
  }
}

pub fn Lineage.new(take spans: List<Span>, callers: Callers) -> Lineage {
  proved require spans.all_distinct(span => span.id)
  claim is_permutation(result.spans, without_zero_parents(old spans))
  claim identical(result.callers, callers)

  clear_zero_parents(edit spans)

  // The id breaks ties, so that nothing depends on the order of the input.
  spans.sort_by(span => (span.time.start, -span.time.end, span.id[..]))
  nodes = nodes_by_id(spans)
  parents = spans.map(span => if span.parent is some(id) { nodes.get(id) } else { none })
  prove parents == recorded_parents(spans)
  var orphans = Map<Text, List<Size>>()
  for node, span in spans {
    invariant every id, found in orphans {
      found.size > 0
        and not nodes.has(id)
        and found.all(orphan => orphan < spans.size and spans[orphan].parent == id)
    }

    invariant every done in 0..node {
      if spans[done].parent is some(id) and not nodes.has(id) {
        orphans.get(id) is some(found) and found.has(done)
      }
    }

    if span.parent is some(id) and not nodes.has(id) { orphans.get_or_insert(id, []).push(node) }
  }

  Lineage { spans, forest: Forest(parents), orphans, callers }
}

// Returns the only service that calls this span's, or none if any may.
pub fn Lineage.caller_of(self, node: Size) -> Text? { @callers.get(@spans[node].service) }

// Two spans are related if their tops name the same parent, or both name none. So the spans that
// are related to an orphan are those below its lost parent.
pub fn Lineage.are_related(self, a: Size, b: Size) -> Bool {
  @spans[@forest.places[a].top].parent == @spans[@forest.places[b].top].parent
}

fn nodes_by_id(spans: [Span]) -> Map<Text, Size> {
  claim every span in spans { result.has(span.id) }
  claim every id, node in result { node < spans.size and spans[node].id == id }

  var nodes = Map<Text, Size>()
  for node, span in spans { nodes[span.id] = node }
  nodes
}
