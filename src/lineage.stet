// What one request's records say about who called whom, before anything is guessed.
import ./forest { Forest }
import ./span { Span }

// A span's node in the forest is its position in `spans`.
pub type Lineage {
  pub readonly spans: List<Span>,
  pub readonly forest: Forest,                  // An orphan is a top here.
  pub readonly orphans: Map<Text, List<Size>>,  // The spans that name each lost parent.
}
  claim @forest.places.size == @spans.size
  // The spans are in order of their starts.
  claim every later, span in @spans {
    every earlier in 0..later { @spans[earlier].time.start <= span.time.start }
  }
  // A span is only below the parent that it names.
  claim every node, place in @forest.places {
    if place.parent is some(above) { @spans[node].parent == @spans[above].id }
  }
  // An orphan names a parent that no span is the record of.
  claim every id, nodes in @orphans {
    nodes.size > 0
      and not @spans.any(span => span.id == id)
      and nodes.all(node => node < @spans.size and @spans[node].parent == id)
  }

pub fn Lineage.new(take spans: List<Span>) -> Lineage {
  claim is_permutation(result.spans, old spans)

  // The id breaks ties, so that nothing depends on the order of the input.
  spans.sort_by(span => (span.time.start, -span.time.end, span.id[..]))
  nodes = nodes_by_id(spans)
  parents = spans.map(span => if span.parent is some(id) { nodes.get(id) } else { none })
  var orphans = Map<Text, List<Size>>()
  for node, span in spans {
    invariant every id, found in orphans {
      found.size > 0
        and not nodes.has(id)
        and found.all(orphan => orphan < spans.size and spans[orphan].parent == id)
    }

    if span.parent is some(id) and not nodes.has(id) { orphans.get_or_insert(id, []).push(node) }
  }

  Lineage { spans, forest: Forest(parents), orphans }
}

fn nodes_by_id(spans: [Span]) -> Map<Text, Size> {
  claim every span in spans { result.has(span.id) }
  claim every id, node in result { node < spans.size and spans[node].id == id }

  var nodes = Map<Text, Size>()
  for node, span in spans { nodes[span.id] = node }
  nodes
}
