import ./samples { Letter, Service, Tick, callers_of, span_of }

test "no shortlist has more than four spans" (
  drawn: List<(Service, Letter?, Tick, Tick)>,
  callers: List<(Service, Service)>,
) {
  spans = List.filled_by(drawn.size, id => {
    (service, lost, start, length) = drawn[id]
    span_of(service.name, "{id}", lost?.name else "", start, start + length)
  })

  lineage = Lineage(spans, each(callers_of([]), callers_of(callers)))
  for listed in shortlists(lineage) { expect listed.size <= 4 }
}
