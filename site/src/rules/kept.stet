// The one copy of the bench that all of a browser's tabs share.
import json { Json }
import ../geometry/vector { Vector }
import ./day { Day, Pace }
import ./record { Record }

// Serpents are numbered, so that a tab which is still showing an old one can't bring it back.
pub type Kept { pub readonly serpent: Int = 0, pub readonly record: Record? = none }
pub Kept is Json

pub fn Kept.new() -> Kept { Kept {} }

// A day is refused if it's behind what's kept. A record that breaks the rules counts as none.
fn Kept.accepts(self, day: Day) -> Bool {
  if day.serpent != @serpent { return false }
  record = @record else return true
  Record(day).follows(record) or record.rebuilt() is none
}

pub fn Kept.keep(edit self, day: Day) -> Bool {
  if not @accepts(day) { return false }
  @record = Record(day)
  true
}

pub fn Kept.start_anew(edit self) {
  @serpent += 1
  @record = none
}

// The day that a page opens with. The pace only matters if there's no work to take up.
pub fn Kept.day(self, pace: Pace, tarp_size: Vector, seed: Int) -> Day {
  if @record is some(record) and record.rebuilt() is some(patches) {
    return Day.resume(record.pace, patches, tarp_size, seed, serpent: @serpent)
  }

  Day(pace, tarp_size, seed, serpent: @serpent)
}

// Adds what other tabs have done to a day. Returns false if that's not enough, since they've gone
// on to another stretch or serpent, or the day has a tile that came too late. It's then given up.
pub fn Kept.update(self, edit day: Day) -> Bool {
  if day.serpent != @serpent { return false }
  if @record?.rebuilt() is some(patches) { day.catch_up(patches) }
  @accepts(day)
}
