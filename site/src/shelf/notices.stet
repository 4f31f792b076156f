// Tells the player of serpents that the browser refuses to read, and of those that are damaged.
import json { Json }
import storage
import widgets/toasts
import ./files
import ./old_slots
import ./save

task report_refusal {
  run while files.are_files_refused

  await warn("Finished serpents can’t be read just now. Reload to try again.")
}

// A damaged file or old save is left where it is, so this names those that the player knows of.
data Reported is Json { names: List<Text> = [] }

live reported = storage.slot("reported damage", Reported {})

live losses: List<Text> = files.lost + if old_slots.is_damaged { ["old save"] } else { [] }
live unreported = @losses.filter(name => not @reported.value.names.has(name))

// The notice stays until it's been read, even over a reload.
task report_damage {
  run while not files.is_loading and (save.current.is_damaged or not @unreported.is_empty())

  await warn("A saved serpent couldn’t be read.")
  forget_damage()
}

fn forget_damage() {
  names = copy @unreported
  @reported.change(it => it.names.extend(names))
  save.change(it => it.forget_damage())
}

// Waits until the player has dismissed it.
fn warn(notice: Str) {
  _ = await toasts.show_with_button(notice, "OK", kind: :warning, duration: 0s)
}
