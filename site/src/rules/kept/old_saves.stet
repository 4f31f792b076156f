// The older forms of save that a browser may still hold. Code and tests call them by these names,
// from the oldest. Each also lacks all that the ones below it lack.
//
// - A *two-slot save* is in the usual storage area. "current serpent" has the serpent under way,
//   and "finished serpent" a copy of the last one that was finished. Each is a Kept with just a
//   number and a record. *Before numbers* there was only the record, so both read as serpent 0.
// - A save from *before files* is just "current serpent", at first in the usual area and later in
//   today's. The last serpent that was finished before that one is in `numberless`.
// - A save from *before designs* has no draft, and its records have no design, so they're Classic.
//   Nor does a record say whether its last stretch is begun, except by having dried.
// - A save from *before the can* has no `is_sprinkled` or `added_ms`, so its can is full. The page
//   that wrote it takes a `wet_ms` that's above its pace's for damage.
//
// A missing field's default is all that the last two need. This file numbers the finished serpents
// of the first two.
part of kept

// This is below any other number, even the -1 that `give_number` gives beside serpent 0.
const finished_slot_number = -2

// The finished serpents in the usual storage area's two slots.
pub fn serpents_in_old_slots(take current: Kept, last_finished: Kept) -> Serpents {
  is_a_copy = last_finished.record == current.numberless
    or (last_finished.record == current.record and last_finished.serpent == current.serpent)
  current.give_number()
  var serpents = current.finished()
  if not is_a_copy and last_finished.record is some(record) and Finished.of(record) is some(it) {
    serpents[finished_slot_number] = it
  }

  serpents
}

// The numberless serpent goes just before the current one, unless it's known by another number.
fn Kept.give_number(edit self, unless_in: [Serpents] = []) {
  serpent = Finished.of(@numberless.take() else return) else return
  if unless_in.any(serpents => serpents.any((_, it) => it == serpent)) { return }
  _ = @awaiting_file.get_or_insert(@serpent - 1, serpent)
}
