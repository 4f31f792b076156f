// The canvas on which the game is played, and the loop that runs it.
import browser
import ./art/pen { Pen }
import ./art/scene { Scene }
import ./cards { Cards }
import ./game
import ./geometry/vector { Vector }
import ./hand

// A hidden tab gets no frames, and its mortar shouldn't dry, so a long gap counts as a short one.
const longest_frame_ms = 250

pub view Stage() {
  <div class="stage">
    <canvas
      id="stage"
      role="img"
      aria-label="A winding bench with four setters, and a tarp with crockery on it"
      class.can-grab={hand.hovered?.piece.is_whole() == false}
      class.grabbing={hand.carried is not none}
      on.pointerdown={hand.press(event)}
      on.pointermove={hand.move(event)}
      on.pointerup={hand.release(event)}
      on.pointercancel={hand.interrupt(event)}
      on.pointerleave={hand.leave()}
      on.mount={await animate(element)}
    ></canvas>
    <Cards/>
  </div>
}

fn animate(canvas: HTMLCanvasElement) {
  var fitted_to = (Vector {}, 0.0)
  var last_frame = (await Window.next_frame()).floor()
  loop {
    pixels = Vector(F64(max(canvas.client_width, 1)), F64(max(canvas.client_height, 1)))
    sharpness = min(window.device_pixel_ratio, 2.0)
    if (pixels, sharpness) != fitted_to {
      fitted_to = (pixels, sharpness)
      game.resize(pixels)
      _ = Pen.fresh(canvas, game.layout.size, game.layout.scale * sharpness)
    }

    Scene { pen: Pen(canvas), day: game.day, layout: game.layout, clock_ms: last_frame }.draw()
    now = (await Window.next_frame()).floor()
    game.advance((now - last_frame).to_int_clamped(low: 0, high: longest_frame_ms))
    last_frame = now
  }
}
