// What the browser keeps: the serpent that's under way, and the last one that was finished.
import json { Json }
import storage
import ./rules/day { Day }
import ./rules/record { Record }

data Kept is Json { record: Record? = none }

live current_slot = storage.slot("current serpent", Kept {})
live finished_slot = storage.slot("finished serpent", Kept {})

pub live current = @current_slot.value.record
pub live finished = @finished_slot.value.record?.rebuilt()

pub fn keep(day: Day) {
  record = Record(day)
  @current_slot.set(Kept { record })
  if record.is_complete() { @finished_slot.set(Kept { record }) }
}

pub fn forget_current() { @current_slot.set(Kept {}) }
