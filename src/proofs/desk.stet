// Why an `undo` that comes straight after its report puts everything back.
part of desk

// Nothing calls this. It's here because a claim can't make calls that edit the state.
pub fn undoes_at_once(edit state: State, map: Shire, road: Road, sent: Report) -> ProofOnly<Bool> {
  proved require map.road(road.name) == road and state.stretch_count() <= 10_000

  // If an `open` or `repaired` report was saved, its `undo` isn't refused, and leaves every metre
  // of every road with the condition and the work that it had.
  claim result

  spec before = state
  receipt = report(edit state, map, road, sent) catch _ { return proof_only(true) }
  some(:opening(opening)) =
    receipt.saved else return proof_only(sent.condition is not :open or receipt.saved is none)
  _ = undo(edit state, map, opening) catch _ { return proof_only(false) }
  proof_only(
    state.differs_only_on(before, road) and every metre: Int,
    surface: Surface {
      state.has(road, metre, surface) == before.has(road, metre, surface)
    },
  )
}
