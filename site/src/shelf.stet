// What the browser keeps: the serpent that's under way, and the last one that was finished.
import storage
import ./rules/day { Day }
import ./rules/kept { Kept }

// How many times another tab has changed the serpent that's under way.
pub var outside_changes = 0

// Earlier versions of the page saved in these two, which are now only read.
live old_current_slot = storage.slot("current serpent", Kept())
live old_finished_slot = storage.slot("finished serpent", Kept())

// This area outlasts a browser that's killed, where the usual one can lose a minute of saves.
live current_slot = storage.slot(
  "current serpent",
  @old_current_slot.value,
  area: :unsent,
  on.outside_change: @outside_changes += 1,
)

pub live current = @current_slot.value

// This is a step of its own so that the serpent isn't rebuilt at every save.
live finished_record = @current.last_finished() else @old_finished_slot.value.record
pub live finished = @finished_record?.rebuilt()

// Returns false, and keeps what was there, if another tab has got ahead of this day.
pub fn keep(day: Day) -> Bool { @current_slot.change(kept => kept.keep(day)) }

pub fn start_anew(shown: Day) { @current_slot.change(kept => kept.start_anew(shown)) }
