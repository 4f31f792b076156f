import widgets/dialog { ConfirmDialog }
import widgets/toasts { ToastList }
import ./gallery { Gallery }
import ./game
import ./keys
import ./worksite { Worksite }

live is_finished = game.day.phase is :finished

view Page() {
  <main class="light" on.keydown={if not @is_finished { keys.press(event) }}>
    if @is_finished {
      <Gallery patches={game.day.patches()}>
        <button on.click={game.start(game.day.pace)}>"Make another"</button>
      </Gallery>
    } else {
      <Worksite/>
    }
    <ConfirmDialog/>
    <ToastList/>
  </main>
}
