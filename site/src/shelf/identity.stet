// Is this still the same serpent? Its number usually tells, since the save counts them up. But the
// count starts again if the save is lost. It then skips the numbers that have files, so two cases
// are left, and both are here: a serpent that was never finished, and files that can't be read.
import storage
import ../rules/day { Day }
import ./files
import ./save

// Each serpent gets a random mark at its first break, which tells it from another with its number.
// It's not in the save, since an older page can't save over a field that it doesn't know.
live mark_slot = storage.slot("last serpent begun", 0, shows_notice: false)

pub fn mark_beginning(mark: Int) { @mark_slot.set(mark) }
pub fn read_again() { @mark_slot.read_again() }

pub type Identity { number: Int, mark: Int? }

pub fn of(day: Day) -> Identity { Identity { number: day.serpent, mark: @mark_slot.found } }

// Ends this serpent and starts the next, unless another has already taken its place.
pub fn start_anew(ending: Identity, seed: Int) {
  // If the mark has been lost, no serpent has been begun since then.
  if @mark_slot.found is some(mark) and mark != ending.mark { return }

  // The number is compared as the save is changed, so that it goes by the very newest.
  save.change(it => it.start_anew(ending.number, seed))
}

// Any small number may be that of a serpent whose file or removal can't be read. The time is above
// them all, and above any that was picked like this before.
task number_past_files {
  run while files.is_anything_refused and save.may_have_lost_count

  save.number_from(Clock.now().ms())
}
