import widgets/dialog { ConfirmDialog }
import widgets/toasts { ToastList }
import ./gallery { Gallery }
import ./keys
import ./rules/day { Day }
import ./rules/kept { Kept }
import ./shelf/files
import ./shelf/identity
import ./shelf/notices
import ./shelf/save
import ./sound
import ./state/questions
import ./state/screen
import ./worksite { Worksite }

// No handler can get fresh mortar by going round what's kept, or by saving over it.
claim never uses Day.new except [Kept.day]
claim never uses Day.resume except [Kept.day]

// package.stet says who may use Storage.set_file.
claim never uses Storage.set except [
  save.keep,
  save.redesign,
  identity.mark_beginning,
  identity.start_anew,
  identity.number_past_files,
  files.remove,
  notices.forget_damage,
  Storage.set_file,
  sound.toggle,
]

// A serpent is only ended once the player has been asked, or once it's finished.
claim never uses Kept.start_anew except [questions.start_over, screen.make_another]

// Only the action that asks first can remove a finished serpent.
claim never uses files.remove except [questions.remove_serpent]
claim never uses files.erase except [files.file_and_erase]

view Page() {
  <main
    class="light"
    on.keydown={if screen.is_at_work and not screen.is_designing { keys.press(event) }}
  >
    if screen.is_at_work {
      <Worksite/>
    } else if screen.place_on_show is some(place) {
      <Gallery place={place}/>
    }
    <ConfirmDialog/>
    <ToastList/>
  </main>
}
