import ./interval { Interval }

// The record of one operation. Spans with the same `trace` belong to one request, and an id only
// has a meaning within that request.
pub data Span { trace: Text, id: Text, parent: Text?, service: Text, name: Text, time: Interval }

pub fn Span.label(self) -> Text {
  if @service.is_empty() { @name } else { "{@service}: {@name}" }
}
