// What the browser keeps: the serpent that's under way, and all those that have been finished.
import json { Json }
import storage
import widgets/toasts
import ./rules/cabinet { Cabinet, Finished, Serpents }
import ./rules/day { Day }
import ./rules/design { Change, SerpentDesign }
import ./rules/kept { Kept }
import ./rules/patch { Patch }

// How many times another tab has changed what's kept.
pub var outside_changes = 0

// Earlier versions of the page saved in these two, which are now only read.
live old_current_slot = storage.slot("current serpent", Kept(), from_text: kept.read)
live old_finished_slot = storage.slot("finished serpent", Kept(), from_text: kept.read)

// This area outlasts a browser that's killed, where the usual one can lose a minute of saves.
live current_slot = storage.slot(
  "current serpent",
  @old_current_slot.value,
  from_text: kept.read,
  area: :unsent,
  on.outside_change: @outside_changes += 1,
)

// Numbers start again if the save is lost, so each serpent also gets a random mark at its first
// break. It's kept apart, since an earlier version can't save over a field that it doesn't know.
live mark_slot = storage.slot("last serpent begun", 0, shows_notice: false)
pub live last_begun: Int? = @mark_slot.found

// The slot is saved every second, and is small, so each finished serpent gets a record of its own.
live filed = storage.records<Finished>("serpents", on.outside_change: @outside_changes += 1)

// These are kept apart, so that a tab which files a serpent late can't overwrite its removal.
live removals = storage.records<Bool>("removed serpents", on.outside_change: @outside_changes += 1)

pub live is_loading = @filed.is_loading or @removals.is_loading

live cabinet = Cabinet {
  filed: by_number(@filed.all),
  is_saved: @filed.is_saved,
  removed: Set.of((@removals.all.keys() + @removals.unreadable).filter_map(key => key.to_int())),
}

live inherited = kept.serpents_in_old_slots(@old_current_slot.value, @old_finished_slot.value)

pub live current = settled(@current_slot.value)

// This is a step of its own so that nothing below it is worked out again at every save.
live finished_in_slot = @current.finished()

// An earlier version's save still has any serpents that have been removed since.
live held = merged(if @removals.is_unavailable { Map() } else { @inherited }, @finished_in_slot)

// The numbers of the finished serpents, from the oldest.
pub live numbers: List<Int> = if @is_loading { [] } else { @cabinet.numbers(@held) }

pub live last_design: SerpentDesign? = @cabinet.find(try @numbers.last(), @held)?.design

pub fn patches(number: Int) -> List<Patch> {
  @cabinet.find(number, @held)?.rebuilt() else panic("it's one of the finished serpents")
}

fn by_number(records: Map<Text, Finished>) -> Serpents {
  var serpents = Serpents()
  for key, serpent in records { serpents[key.to_int() else continue] = serpent }
  serpents
}

fn merged(take serpents: Serpents, more: Serpents) -> Serpents {
  for number, serpent in more { serpents[number] = serpent }
  serpents
}

fn settled(take saved: Kept) -> Kept {
  saved.settle(@cabinet, @inherited)
  saved
}

// Returns false, and keeps what was there, if another tab has got ahead of this day.
pub fn keep(day: Day) -> Bool { change(it => it.keep(day)) }

pub fn start_anew(shown: Day, seed: Int) { change(it => it.start_anew(shown, seed)) }

pub fn redesign(shown: Day, wanted: Change) { change(it => it.redesign(shown, wanted)) }

// Takes in any save that another tab has made, and this one has yet to hear of.
pub fn read_again() {
  @current_slot.read_again()
  @mark_slot.read_again()
}

pub fn mark_beginning(mark: Int) { @mark_slot.set(mark) }

// If the mark has been lost, no serpent has been begun since then.
pub fn is_last_begun(mark: Int?) -> Bool { @last_begun is none or @last_begun == mark }

pub fn remove(number: Int) {
  @removals.set("{number}", true)
  change(_ => {})
}

fn change<R: Owned>(make_change: pure fn(edit Kept) -> R) -> R {
  cabinet_now = @cabinet
  inherited_now = @inherited
  @current_slot.change(it => {
    it.settle(cabinet_now, inherited_now)
    make_change(edit it)
  })
}

// Every tab does this, and they all use the same key for a serpent, so it's filed only once. One
// that didn't fit is tried again when the slot has room again. None is filed over what can't be
// read.
task keep_cabinet {
  run while not @is_loading and not @filed.is_unavailable
  restart on @held, @cabinet.removed, @current_slot.has_failed

  for number in @held.keys() {
    if not @cabinet.is_done_with(number) and @cabinet.find(number, @held) is some(serpent) {
      @filed.set("{number}", serpent)
    }
  }

  for number in @cabinet.filed.keys().filter(it => @cabinet.removed.has(it)) { await erase(number) }
}

// Records are saved all or none, so the file goes by itself, to make room for any that didn't fit.
// The other two calls then try those again.
fn erase(number: Int) {
  _ = await Storage.set_file("serpents/{number}", none)
  @filed.remove("{number}")
  @removals.set("{number}", true)
}

// If the save has lost count, any small number may be that of a serpent in the cabinet. The time is
// above them all, and above any that was picked like this before.
task number_past_cabinet {
  run while (@filed.is_unavailable or @removals.is_unavailable)
    and @current_slot.value.may_have_lost_count()

  number = Clock.now().ms()
  @current_slot.change(it => it.number_from(number))
}

task report_refusal {
  run while @filed.is_unavailable

  notice = "Finished serpents can’t be read just now. Reload to try again."
  _ = await toasts.show_with_button(notice, "OK", kind: :warning, duration: 0s)
}

// A damaged record or old save is left where it is, so this names those that the player knows of.
data Reported is Json { names: List<Text> = [] }

live reported = storage.slot("reported damage", Reported {})

// A record isn't lost if there's another copy of its serpent.
live lost_records = @filed.unreadable.filter(key => {
  key.to_int() is some(number) and not @numbers.has(number) and not @cabinet.removed.has(number)
})

live is_old_save_damaged = @old_current_slot.value.is_damaged or @old_finished_slot.value.is_damaged
live losses: List<Text> = @lost_records + if @is_old_save_damaged { ["old save"] } else { [] }
live unreported = @losses.filter(name => not @reported.value.names.has(name))

// The notice stays until it's been read, even over a reload.
task report_damage {
  run while not @is_loading and (@current.is_damaged or not @unreported.is_empty())

  notice = "A saved serpent couldn’t be read."
  _ = await toasts.show_with_button(notice, "OK", kind: :warning, duration: 0s)
  forget_damage()
}

pub fn forget_damage() {
  names = copy @unreported
  @reported.change(it => it.names.extend(names))
  change(it => it.forget_damage())
}
