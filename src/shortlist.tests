import ./samples { Letter, Tick, sample }

test "no shortlist has more than four spans" (drawn: List<(Letter?, Tick, Tick)>) {
  spans = List.filled_by(drawn.size, id => {
    (lost, start, length) = drawn[id]
    sample("{id}", lost?.name else "", start, start + length)
  })

  for listed in shortlists(Lineage(spans)) { expect listed.size <= 4 }
}
