// Keeps this tab's day in step with the save, which other tabs change too.
import ../rules/patch { sprinkle_ms }
import ../shelf/files
import ../shelf/identity { Identity }
import ../shelf/save
import ./clock
import ./game

internal fn keep() {
  if not game.day.is_serpent_begun() or save.keep(game.day) { return }
  if catch_up() { _ = save.keep(game.day) }
}

task keep_on_leaving {
  loop {
    await Window.wait_for(["pagehide", "visibilitychange"])
    keep()
  }
}

task follow_other_tabs {
  restart on save.outside_changes, files.outside_changes, files.is_loading, save.current.serpent

  // Storage has no lock, so the other tab's save may have overwritten one of this tab's.
  if catch_up() and save.current.lacks_work_of(game.day) { keep() }
}

// Reads whatever another tab has saved, and this one has yet to hear of.
internal fn read_again() {
  save.read_again()
  identity.read_again()
}

// Returns false if this tab's day had to be given up for the one that's saved.
internal fn catch_up() -> Bool {
  ms_left = unsprinkled_ms_left()
  if not game.take_in_save() {
    game.load_day(game.day.pace)
    return false
  }

  clock.discount(ms_left - unsprinkled_ms_left())
  true
}

// This only goes down, so it shows how much has dried, even if a sprinkle came at the same time.
fn unsprinkled_ms_left() -> Int {
  game.day.ms_left() - if game.day.is_sprinkled { sprinkle_ms } else { 0 }
}

// Ends this serpent in every tab, or else joins the one that has already taken its place.
internal fn go_on_from(ending: Identity) {
  identity.start_anew(ending, game.any_seed())
  _ = catch_up()
}
