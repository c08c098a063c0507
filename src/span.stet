import ./interval { Interval }

// The record of one operation. Spans with the same `trace` belong to one request, and an id only
// has a meaning within that request.
pub data Span { trace: Text, id: Text, parent: Text?, service: Text, name: Text, time: Interval }

pub fn label(service: Str, name: Str) -> Text {
  if service.is_empty() { name } else { "{service}: {name}" }
}
