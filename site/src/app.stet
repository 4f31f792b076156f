import widgets/dialog { ConfirmDialog }
import widgets/toasts { ToastList }
import ./gallery { Gallery }
import ./game
import ./keys
import ./rules/day { Day }
import ./rules/kept { Kept }
import ./shelf
import ./sound
import ./worksite { Worksite }

// No handler can get fresh mortar by going round what's kept, or by saving over it.
claim never uses Day.new except [Kept.day]
claim never uses Day.resume except [Kept.day]
claim never uses Storage.set except [shelf.keep, shelf.start_anew, Storage.set_file, sound.toggle]
claim never uses Kept.start_anew except [game.make_another]

live is_finished = game.day.phase is :finished
live is_at_work = not @is_finished and game.visited is none

view Page() {
  <main class="light" on.keydown={if @is_at_work { keys.press(event) }}>
    if game.visited is some(patches) {
      <Gallery patches={patches}>
        <button on.click={game.resume()}>"Back to work"</button>
      </Gallery>
    } else if @is_finished {
      <Gallery patches={game.day.patches()}>
        <button on.click={game.make_another()}>"Make another"</button>
      </Gallery>
    } else {
      <Worksite/>
    }
    <ConfirmDialog/>
    <ToastList/>
  </main>
}
