import widgets/dialog { ConfirmDialog }
import widgets/toasts { ToastList }
import ./gallery { Gallery }
import ./game
import ./keys
import ./worksite { Worksite }

live is_finished = game.day.phase is :finished
live is_at_work = not @is_finished and game.visited is none

view Page() {
  <main class="light" on.keydown={if @is_at_work { keys.press(event) }}>
    if game.visited is some(patches) {
      <Gallery patches={patches}>
        <button on.click={game.resume()}>"Back to work"</button>
      </Gallery>
    } else if @is_finished {
      <Gallery patches={game.day.patches()}>
        <button on.click={game.make_another()}>"Make another"</button>
      </Gallery>
    } else {
      <Worksite/>
    }
    <ConfirmDialog/>
    <ToastList/>
  </main>
}
