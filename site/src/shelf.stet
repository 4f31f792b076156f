// What the browser keeps: the serpent that's under way, and the last one that was finished.
import storage
import ./rules/day { Day }
import ./rules/kept { Kept }

// How many times another tab has changed the serpent that's under way.
pub var outside_changes = 0

live current_slot =
  storage.slot("current serpent", Kept(), on.outside_change: @outside_changes += 1)

// Earlier versions of the page saved here. It's only read.
live old_finished_slot = storage.slot("finished serpent", Kept())

pub live current = @current_slot.value

// This is a step of its own so that the serpent isn't rebuilt at every save.
live finished_record = @current.last_finished() else @old_finished_slot.value.record
pub live finished = @finished_record?.rebuilt()

// Returns false, and keeps what was there, if another tab has got ahead of this day.
pub fn keep(day: Day) -> Bool { @current_slot.change(kept => kept.keep(day)) }

pub fn start_anew(shown: Day) { @current_slot.change(kept => kept.start_anew(shown)) }
