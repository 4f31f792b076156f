// The one copy of the bench that all of a browser's tabs share.
import json { Json }
import ../geometry/vector { Vector }
import ./day { Day, Pace }
import ./record { Record }

// Serpents are numbered, so that a tab which is still showing an old one can't bring it back.
pub type Kept {
  pub readonly serpent: Int = 0,
  pub readonly record: Record? = none,
  // The last serpent to be finished before this one was started.
  earlier: Record? = none,
}
  // Until another serpent is started, nothing that's been kept is undone, whichever tab is saving.
  claim every method { @serpent >= old @serpent }
  claim every method {
    if @serpent == old @serpent and old @record is some(was) and was.rebuilt() is not none {
      @record is some(now) and (identical(now, was) or now.undoes_nothing_in(was))
    }
  }
  // Only more work can take the place of the last finished serpent. A new start doesn't.
  claim every method except [keep] { identical(@last_finished(), old @last_finished()) }

pub Kept is Json

pub fn Kept.new() -> Kept { Kept {} }

pub fn Kept.last_finished(self) -> Record? {
  if @record is some(it) and it.is_complete() and it.rebuilt() is not none { it } else { @earlier }
}

// A day is refused if it's behind what's kept. A record that breaks the rules counts as none.
fn Kept.accepts(self, day: Day) -> Bool {
  if day.serpent != @serpent { return false }
  record = @record else return true
  Record(day).follows(record) or record.rebuilt() is none
}

pub fn Kept.keep(edit self, day: Day) -> Bool {
  spec is_up_to_date = if old @record is some(was) {
    day.pace == was.pace and Record(day).undoes_nothing_in(was)
  }

  claim if day.serpent == @serpent and is_up_to_date { result }
  claim if result {
    @record is some(now) and now.describes(day.patches())
  } else {
    identical(self, old self)
  }

  claim @serpent == old @serpent and if result { day.serpent == @serpent }
  claim identical(@earlier, old @earlier)

  if not @accepts(day) { return false }
  @record = Record(day)
  true
}

pub fn Kept.lacks_work_of(self, day: Day) -> Bool {
  Record(day).work_done() > (@record?.work_done() else 0)
}

// A tab can only end the serpent that it's showing, and not one that was started since.
pub fn Kept.start_anew(edit self, shown: Day) {
  claim if shown.serpent == old @serpent {
    @serpent > old @serpent and @record is none
  } else {
    identical(self, old self)
  }

  if shown.serpent != @serpent { return }
  @earlier = @last_finished()
  @serpent += 1
  @record = none
}

// The day that a page opens with. The pace only matters if there's no work to take up.
pub fn Kept.day(self, pace: Pace, tarp_size: Vector, seed: Int) -> Day {
  claim result.serpent == @serpent
  claim if @record is some(record) and record.rebuilt() is not none {
    result.patches().size >= record.patches.size
      and record.describes(result.patches()[..record.patches.size])
  }

  if @record is some(record) and record.rebuilt() is some(patches) {
    return Day.resume(record.pace, patches, tarp_size, seed, serpent: @serpent)
  }

  Day(pace, tarp_size, seed, serpent: @serpent)
}

// Adds what other tabs have done to a day. Returns false if that's not enough, since they've gone
// on to another stretch or serpent, or the day has a tile that came too late. It's then given up.
pub fn Kept.update(self, edit day: Day) -> Bool {
  claim if result and @record is some(record) and record.rebuilt() is not none {
    Record(day).undoes_nothing_in(record)
  }

  if day.serpent != @serpent { return false }
  if @record?.rebuilt() is some(patches) { day.catch_up(patches) }
  @accepts(day)
}
