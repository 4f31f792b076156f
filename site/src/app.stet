import widgets/dialog { ConfirmDialog }
import ./keys
import ./worksite { Worksite }

view Page() {
  <main class="light" on.keydown={keys.press(event)}>
    <Worksite/>
    <ConfirmDialog/>
  </main>
}
