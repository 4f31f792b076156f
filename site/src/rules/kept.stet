// The one copy of the bench that all of a browser's tabs share. This file has today's rules. Its
// parts have what's done about a save that's damaged or lost, and about one in an older form.
import json { Json, RawJson }
import ../geometry/vector { Vector }
import ./cabinet { Cabinet, Finished, Serpents }
import ./day { Day, Pace }
import ./design { Change, SerpentDesign, changed, classic, joined, surprise }
import ./record { Record }
import ./serpent { plot_count }

part kept/damage, kept/old_saves

// Serpents are numbered, so that a tab which is still showing an old one can't bring it back.
pub type Kept {
  pub readonly serpent: Int = 0,
  pub readonly record: Record? = none,
  // Its design, until there's a record to hold that. With neither, it's Classic.
  draft: SerpentDesign? = none,
  // Finished serpents wait here until they're safely in the cabinet, since that's saved separately.
  awaiting_file: Serpents = Map(),
  // Only a save from before files has this, as kept/old_saves.stet says.
  numberless: Record? = none,
  // Whether a serpent had to be left out as this was read, and the player has yet to hear of it.
  pub readonly is_damaged: Bool = false,
}
  // Until another serpent is started, nothing that's been kept is undone, whichever tab is saving.
  claim every method { @serpent >= old @serpent }
  claim every method {
    if @serpent == old @serpent and old @record is some(was) and was.rebuilt() is not none {
      @record is some(now)
        and (identical(now, Record { ..was, design: now.design }) or now.undoes_nothing_in(was))
    }
  }
  // So a can that's kept as empty is never full again, until another stretch is spread.
  claim every method {
    if @serpent == old @serpent and old @record is some(was) and was.rebuilt() is not none {
      @record is some(now)
        and (now.is_sprinkled or not was.is_sprinkled or now.patches.size > was.patches.size)
    }
  }
  // Nor does a patch get another design, or open again, once its stretch has had its first break.
  claim every method {
    if @serpent == old @serpent and old @record?.rebuilt() is not none {
      @begun_count() >= old @begun_count()
        and every i in 0..old @begun_count() { @design()[i] == (old @design())[i] }
    }
  }
  // Neither more work nor a new start loses a finished serpent, or changes it.
  claim every pub method except [settle] {
    every number: Int {
      old @find(number) is none or identical(@find(number), old @find(number))
    }
  }

pub Kept is Json {
  awaiting_file as "waiting"
  numberless as "earlier"
}

pub fn Kept.new() -> Kept { Kept {} }

pub fn Kept.design(self) -> SerpentDesign { @record?.design else @draft else classic }

// How many patches, from the head on, are in a stretch that's begun, and so can't be changed.
pub fn Kept.begun_count(self) -> Int { @record?.begun_count() else 0 }

// A tab may not have heard yet that another has begun a stretch, so this goes by what's kept too.
pub fn Kept.redesign(edit self, shown: Day, change: Change) {
  spec fixed = max(old @begun_count(), shown.begun_count())
  claim if shown.serpent == @serpent {
    @design() == changed(old @design(), change, fixed)
  } else {
    identical(self, old self)
  }

  claim @serpent == old @serpent and @begun_count() == old @begun_count()
  claim identical(@record?.patches, old @record?.patches)

  if shown.serpent != @serpent { return }
  design = changed(@design(), change, max(@begun_count(), shown.begun_count()))
  if edit @record is some(record) { record.design = design } else { @draft = design }
}

// The serpent that was under way, once it's been finished.
fn Kept.current_if_finished(self) -> Finished? { Finished.of(try @record) }

spec fn Kept.find(self, number: Int) -> Finished? {
  @awaiting_file.get(number) else if number == @serpent { @current_if_finished() } else { none }
}

// The finished serpents that this save has, whether or not they've been filed too.
pub fn Kept.finished(self) -> Serpents {
  claim every number: Int { identical(result.get(number), @find(number)) }

  var serpents = copy @awaiting_file
  if @current_if_finished() is some(it) and not serpents.has(@serpent) { serpents[@serpent] = it }
  serpents
}

// Brings this into line with the cabinet, which is saved separately and so may be ahead of it.
pub fn Kept.settle(edit self, cabinet: Cabinet, in_old_saves: Serpents) {
  // A finished serpent is only let go once it's filed and on disk, or the player has removed it.
  claim every number: Int {
    old @find(number) is none
      or identical(@find(number), old @find(number))
      or cabinet.is_done_with(number)
  }

  // No work goes on under a number that's been used, so no filed serpent can be added to.
  claim cabinet.is_unused(@serpent) or (@is_complete() and not cabinet.removed.has(@serpent))

  // Work on a serpent that has never been finished is left alone.
  claim if cabinet.is_unused(old @serpent) {
    @serpent == old @serpent and identical(@record, old @record)
  }

  if @numberless is not none { @give_number(unless_in: [in_old_saves, cabinet.filed]) }
  @restore_from_file(cabinet)
  @skip_used_numbers(cabinet)
  @replace_lost_design(cabinet)
  @let_go_of_filed(cabinet)
}

// Only the newest finished serpent stays as the current one, and only until it's removed.
fn Kept.skip_used_numbers(edit self, cabinet: Cabinet) {
  last = cabinet.last_number() else return
  if @serpent > last { return }
  if @serpent == last and @is_complete() and not cabinet.removed.has(last) { return }

  // Each tab works this out for itself, and before any save, so the surprise goes by its number.
  @go_on_to(last + 1, surprise(last + 1))
}

fn Kept.let_go_of_filed(edit self, cabinet: Cabinet) {
  @awaiting_file.retain((number, _) => not cabinet.is_done_with(number))
}

fn Kept.is_complete(self) -> Bool { @record?.is_complete() == true }

fn Kept.go_on_to(edit self, serpent: Int, design: SerpentDesign) {
  proved require serpent > @serpent

  @awaiting_file = @finished()
  @serpent = serpent
  @record = none
  @draft = design
}

// A day is refused if it's behind what's kept. A record that breaks the rules counts as none.
fn Kept.accepts(self, day: Day) -> Bool {
  if day.serpent != @serpent { return false }
  record = @record else return true
  Record(day).follows(record) or record.rebuilt() is none
}

pub fn Kept.keep(edit self, day: Day) -> Bool {
  spec is_up_to_date = if old @record is some(was) {
    day.pace == was.pace and Record(day).undoes_nothing_in(was)
  }

  claim if day.serpent == @serpent and is_up_to_date { result }
  claim if result {
    @record is some(now)
      and if old @current_if_finished() is none {
        now.describes(day.patches()) and now.is_sprinkled == day.is_sprinkled
      } else {
        identical(self, old self) and Record(day).undoes_nothing_in(now)
      }
  } else {
    identical(self, old self)
  }

  claim @serpent == old @serpent and if result { day.serpent == @serpent }

  // A save fixes what the day has begun, just as the day has it, and undoes no change to the rest.
  claim if result {
    @begun_count() == day.begun_count() and every i in 0..plot_count {
      @design()[i] == if i < day.begun_count() { day.design[i] } else { (old @design())[i] }
    }
  }

  claim identical(@awaiting_file, old @awaiting_file) and identical(@numberless, old @numberless)

  if not @accepts(day) { return false }
  if @current_if_finished() is not none { return true }

  // Another tab may have changed the open patches since this day last heard.
  @record = Record { ..Record(day), design: joined(day.design, @design(), day.begun_count()) }
  @draft = none
  true
}

pub fn Kept.lacks_work_of(self, day: Day) -> Bool {
  Record(day).work_done() > (@record?.work_done() else 0)
    or (day.is_sprinkled and @record?.is_sprinkled != true)
}

// This only ends the serpent that has this number, and not one that was started since.
pub fn Kept.start_anew(edit self, ending: Int, seed: Int) {
  claim if ending == old @serpent {
    @serpent > old @serpent and @record is none
  } else {
    identical(self, old self)
  }

  claim if ending == old @serpent {
    if old @is_complete() {
      every i in 1..plot_count { @design()[i].is_unlike(@design()[i - 1]) }
    } else {
      @design() == old @design()
    }
  }

  if ending != @serpent { return }
  @go_on_to(@serpent + 1, if @is_complete() { surprise(seed) } else { copy @design() })
}

// The day that a page opens with. The pace only matters if there's no work to take up.
pub fn Kept.day(self, pace: Pace, tarp_size: Vector, seed: Int) -> Day {
  claim result.serpent == @serpent and result.design == @design()
  claim if @record is some(record) and record.rebuilt() is not none {
    result.patches().size >= record.patches.size
      and record.describes(result.patches()[..record.patches.size])
      and result.is_sprinkled
        == (record.is_sprinkled and result.patches().size == record.patches.size)
  }

  if @record is some(record) and record.rebuilt() is some(patches) {
    var day = Day.resume(
      record.pace,
      patches,
      tarp_size,
      seed,
      serpent: @serpent,
      design: record.design,
      is_sprinkled: record.is_sprinkled,
    )

    day.note_begun(record.begun_count())
    return day
  }

  Day(pace, tarp_size, seed, serpent: @serpent, design: @design())
}

// Adds what other tabs have done to a day. Returns false if that's not enough, since they've gone
// on to another stretch or serpent, or redesigned the one at hand, or the day has a tile that came
// too late. It's then given up.
pub fn Kept.update(self, edit day: Day) -> Bool {
  claim if result and @record is some(record) and record.rebuilt() is not none {
    Record(day).undoes_nothing_in(record)
  }

  claim if result {
    every i in day.begun_count()..plot_count { day.design[i] == @design()[i] }
  }

  if day.serpent != @serpent { return false }
  if @record is some(record) and record.rebuilt() is some(patches) {
    day.catch_up(patches, is_sprinkled: record.is_sprinkled)
    day.note_begun(record.begun_count())
  }

  day.plan_ahead(@design())
  @accepts(day) and day.design[day.begun_count()..] == @design()[day.begun_count()..]
}
