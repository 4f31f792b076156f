// The save, which has the serpent that's under way. All of a browser's tabs share it.
import storage
import ../rules/day { Day }
import ../rules/design { Change }
import ../rules/kept { Kept }
import ./files
import ./old_slots

// How many times another tab has changed it.
pub var outside_changes = 0

// This area outlasts a browser that's killed, where the usual one can lose a minute of saves. An
// old save stands in until something has been saved here.
live slot = storage.slot(
  "current serpent",
  old_slots.current,
  from_text: kept.read,
  area: :unsent,
  on.outside_change: @outside_changes += 1,
)

// Whatever reads or changes the save first brings it into line with the finished serpents' files.
pub live current = settled(@slot.value)

internal live has_failed = @slot.has_failed
internal live may_have_lost_count = @slot.value.may_have_lost_count()

fn settled(take saved: Kept) -> Kept {
  saved.settle(files.cabinet, old_slots.serpents)
  saved
}

internal fn change<R: Owned>(make_change: pure fn(edit Kept) -> R) -> R {
  cabinet = files.cabinet
  in_old_saves = old_slots.serpents
  @slot.change(it => {
    it.settle(cabinet, in_old_saves)
    make_change(edit it)
  })
}

// Returns false, and keeps what was there, if another tab has got ahead of this day.
pub fn keep(day: Day) -> Bool { change(it => it.keep(day)) }

pub fn redesign(shown: Day, wanted: Change) { change(it => it.redesign(shown, wanted)) }

// Saves what `current` already shows.
internal fn write_settled() {
  change(_ => {})
}

internal fn number_from(first: Int) { @slot.change(it => it.number_from(first)) }

// Takes in any save that another tab has made, and this one has yet to hear of.
pub fn read_again() { @slot.read_again() }
