// The canvas on which the game is played, and the loop that runs it.
import browser
import ./art/pen { Pen }
import ./art/scene { Scene }
import ./art/sheets
import ./blank { BlankNotice }
import ./cards { Cards }
import ./geometry/vector { Vector }
import ./hand
import ./state/clock
import ./state/game

// A hidden tab gets no frames, and its mortar shouldn't dry, so a long gap counts as a short one.
const longest_frame_ms = 250

pub view Stage() {
  var is_blank = false

  fn animate(canvas: HTMLCanvasElement) {
    var fitted_to = (Vector {}, 0.0)
    var last_frame = (await Window.next_frame()).floor()
    var pen = Pen.fresh(canvas, game.layout.size, game.layout.scale)
    loop {
      pixels = Vector(F64(max(canvas.client_width, 1)), F64(max(canvas.client_height, 1)))
      sharpness = min(window.device_pixel_ratio, 2.0)
      is_resized = (pixels, sharpness) != fitted_to
      fitted_to = (pixels, sharpness)
      if is_resized { game.resize(pixels) }
      if is_resized or not pen.is_intact() {
        pen = Pen.fresh(canvas, game.layout.size, game.layout.scale * sharpness)
      }

      @is_blank = not sheets.draw_whole(pen, () => {
        Scene { pen, day: game.day, layout: game.layout, clock_ms: last_frame }.draw()
      })

      now = (await Window.next_frame()).floor()
      ms = (now - last_frame).to_int_clamped(low: 0, high: longest_frame_ms)

      // The mortar waits while the bench can't be seen.
      clock.advance(if @is_blank or not pen.is_intact() { 0 } else { ms })
      last_frame = now
    }
  }

  <div class="stage">
    <canvas
      id="stage"
      role="img"
      aria-label="A winding bench with four setters, and a tarp with crockery on it"
      class.can-grab={hand.hovered?.piece.is_whole() == false}
      class.grabbing={hand.carried is not none}
      on.pointerdown={hand.press(event)}
      on.pointermove={hand.move(event)}
      on.pointerup={hand.release(event)}
      on.pointercancel={hand.interrupt(event)}
      on.pointerleave={hand.leave()}
      on.mount={await animate(element)}
    ></canvas>
    <Cards/>
    if @is_blank { <BlankNotice/> }
  </div>
}
