import widgets/dialog { ConfirmDialog }
import widgets/toasts { ToastList }
import ./gallery { Gallery }
import ./game
import ./keys
import ./rules/day { Day }
import ./rules/kept { Kept }
import ./shelf
import ./sound
import ./worksite { Worksite }

// No handler can get fresh mortar by going round what's kept, or by saving over it.
claim never uses Day.new except [Kept.day]
claim never uses Day.resume except [Kept.day]

// package.stet says who may use Storage.set_file.
claim never uses Storage.set except [
  shelf.keep,
  shelf.mark_beginning,
  shelf.start_anew,
  shelf.redesign,
  shelf.remove,
  shelf.forget_damage,
  shelf.number_past_cabinet,
  Storage.set_file,
  sound.toggle,
]

claim never uses Kept.start_anew except [game.make_another]

// Only the action that asks first can remove a finished serpent.
claim never uses shelf.remove except [game.remove_serpent]
claim never uses shelf.erase except [shelf.keep_cabinet]

view Page() {
  <main
    class="light"
    on.keydown={if game.is_at_work and not game.is_designing { keys.press(event) }}
  >
    if game.is_at_work {
      <Worksite/>
    } else if game.place_on_show is some(place) {
      <Gallery place={place}/>
    }
    <ConfirmDialog/>
    <ToastList/>
  </main>
}
