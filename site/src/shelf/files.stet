// The finished serpents. The save is written every second, and has to stay small, so each of them
// gets a file of its own.
import storage
import ../rules/cabinet { Cabinet, Finished, Serpents }
import ../rules/design { SerpentDesign }
import ../rules/patch { Patch }
import ./old_slots
import ./save

// How many times another tab has filed or removed one.
pub var outside_changes = 0

live filed = storage.records<Finished>("serpents", on.outside_change: @outside_changes += 1)

// These are kept apart, so that a tab which files a serpent late can't overwrite its removal.
live removals = storage.records<Bool>("removed serpents", on.outside_change: @outside_changes += 1)

pub live is_loading = @filed.is_loading or @removals.is_loading

// The browser may refuse to read the files, or the removals, or both.
internal live are_files_refused = @filed.is_unavailable
internal live is_anything_refused = @filed.is_unavailable or @removals.is_unavailable

internal live cabinet = Cabinet {
  filed: by_number(@filed.all),
  is_saved: @filed.is_saved,
  removed: Set.of((@removals.all.keys() + @removals.unreadable).filter_map(key => key.to_int())),
}

// Until a finished serpent has a file, it's only in a save. These three say which save has which.
// The first is a step of its own so that nothing below it is worked out again every second.
live in_current_save = save.current.finished()

// An old save still has those that have been removed since, so it only counts if that can be told.
live in_old_saves: Serpents = if @removals.is_unavailable { Map() } else { old_slots.serpents }
live in_any_save = merged(@in_old_saves, @in_current_save)

// The numbers of the finished serpents, from the oldest.
pub live numbers: List<Int> = if @is_loading { [] } else { @cabinet.numbers(@in_any_save) }

pub live last_design: SerpentDesign? = @cabinet.find(try @numbers.last(), @in_any_save)?.design

// The keys of damaged files, but not if their serpent has another copy, or has been removed.
internal live lost = @filed.unreadable.filter(key => {
  key.to_int() is some(number) and not @numbers.has(number) and not @cabinet.removed.has(number)
})

pub fn patches(number: Int) -> List<Patch> {
  @cabinet.find(number, @in_any_save)?.rebuilt() else panic("it's one of the finished serpents")
}

pub fn remove(number: Int) {
  @removals.set("{number}", true)

  // The save may have a copy too, which would show again if the removals couldn't be read.
  save.write_settled()
}

// Every tab does this, and they all use the same key for a serpent, so it's filed only once. One
// that didn't fit is tried again when the save has room again. None is filed over what can't be
// read.
task file_and_erase {
  run while not @is_loading and not @are_files_refused
  restart on @in_any_save, @cabinet.removed, save.has_failed

  for number in @in_any_save.keys() {
    if not @cabinet.is_done_with(number) and @cabinet.find(number, @in_any_save) is some(serpent) {
      @filed.set("{number}", serpent)
    }
  }

  for number in @cabinet.filed.keys().filter(it => @cabinet.removed.has(it)) { await erase(number) }
}

// Records are saved all or none, so the file goes by itself, to make room for any that didn't fit.
// The other two calls then try those again.
fn erase(number: Int) {
  _ = await Storage.set_file("serpents/{number}", none)
  @filed.remove("{number}")
  @removals.set("{number}", true)
}

fn by_number(records: Map<Text, Finished>) -> Serpents {
  var serpents = Serpents()
  for key, serpent in records { serpents[key.to_int() else continue] = serpent }
  serpents
}

fn merged(take serpents: Serpents, more: Serpents) -> Serpents {
  for number, serpent in more { serpents[number] = serpent }
  serpents
}
