// What the browser keeps: the serpent that's under way, and the last one that was finished.
import storage
import ./rules/day { Day }
import ./rules/kept { Kept }

// How many times another tab has changed the serpent that's under way.
pub var outside_changes = 0

live current_slot =
  storage.slot("current serpent", Kept(), on.outside_change: @outside_changes += 1)

live finished_slot = storage.slot("finished serpent", Kept())

pub live current = @current_slot.value
pub live finished = @finished_slot.value.record?.rebuilt()

// Returns false, and keeps what was there, if another tab has got ahead of this day.
pub fn keep(day: Day) -> Bool {
  if not @current_slot.change(kept => kept.keep(day)) { return false }
  if @current.record?.is_complete() == true { @finished_slot.set(@current) }
  true
}

pub fn start_anew(shown: Day) { @current_slot.change(kept => kept.start_anew(shown)) }
