// The finished serpents, one at a time, to scroll along and save.
import browser
import icons { Icon }
import extra/zoomable { Zoom, Zoomable }
import widgets/toasts
import ./art/panorama
import ./art/pen { Pen }
import ./blank { BlankNotice }
import ./rules/patch { Patch, average }
import ./shelf/files
import ./state/questions
import ./state/screen
import ./words

// The opening stroll from head to tail would take this long.
const stroll_ms = 30_000.0

// `place` counts from the oldest serpent, which is 0.
pub view Gallery(place: Int) {
  live count = files.numbers.size
  live patches = files.patches(files.numbers[place])
  live covered = average(@patches, it => it.covered())
  live true_to_color = average(@patches, it => it.true_to_color())

  <section class="gallery">
    <Promenade patches={@patches}/>
    <div class="plaque">
      <hgroup>
        <p>"Your serpent"</p>
        <h1>{words.verdict(@covered, @true_to_color)}</h1>
      </hgroup>
      <dl>
        <div><dt>"Shards set"</dt><dd>{@patches.sum(it => it.tiles.size)}</dd></div>
        <div><dt>"Covered"</dt><dd>{words.percent(@covered)}</dd></div>
        <div><dt>"Covered in the right color"</dt><dd>{words.percent(@true_to_color)}</dd></div>
      </dl>
      <div class="controls">
        <div class="row pager">
          <button disabled={place == 0} on.click={screen.show_serpent(place - 1)}>"Earlier"</button>
          <span role="status">"Serpent {place + 1} of {@count}"</span>
          <button disabled={place == @count - 1} on.click={screen.show_serpent(place + 1)}>
            "Later"
          </button>
        </div>
        <div class="row">
          <button class="primary" autofocus on.click={await save_picture(@patches)}>
            <Icon name={icons.download}/>"Save the picture"
          </button>
          <button on.click={questions.remove_serpent(place)}>"Remove"</button>
          <button on.click={screen.leave_gallery()}>
            if screen.has_left_work { "Back to work" } else { "Make another" }
          </button>
        </div>
      </div>
    </div>
  </section>
}

// The canvas on show may have been wiped, so the picture is painted afresh.
fn save_picture(patches: [Patch]) {
  claim never uses Storage

  pen = Pen.out_of_sight(panorama.size, 2.0)
  is_whole = panorama.paint(pen, patches)
  match await pen.context.canvas.blob("image/png") {
    some(picture) if is_whole and pen.is_intact() =>
      Files.download(File([picture], "serpent.png", type: "image/png"))
    else => toasts.show("This browser couldn’t make the picture.", kind: :error)
  }
}

// A close view of the serpent, above a small one of all of it that works as a scroll bar.
view Promenade(patches: [Patch]) {
  var zoom = Zoom.new()

  // The scale at which the picture last filled the view's height. Any other is the player's choice.
  var fitted_scale = @zoom.scale

  // What a change of size keeps in the middle, or as near to it as the picture's ends allow.
  var spot = @zoom.x
  var is_strolling = not Window.matches_media("(prefers-reduced-motion: reduce)")
  var is_blank = false

  // The share of the picture that's out of view, and how much of that is on the left.
  live hidden = max(1.0 - 1.0 / @zoom.scale, 1e-6)
  live along = share_at(@zoom.x)

  fn share_at(x: F64) -> F64 { (0.5 + (x - 0.5) / @hidden).clamp(0.0, 1.0) }

  task paint_each_serpent {
    restart on patches

    await next_draw()
    paint()
  }

  fn paint() {
    close_up = Pen.fresh(document.element("canvas#serpent"), panorama.size, 2.0)
    overview = Pen.fresh(document.element("canvas#overview"), panorama.size, 0.5)
    @is_blank = [panorama.paint(close_up, patches), panorama.paint(overview, patches)].has(false)
  }

  fn watch(canvas: HTMLCanvasElement) {
    canvas.on_contextlost(_ => @is_blank = true)
    canvas.on_contextrestored(_ => paint())
  }

  fn scroll_to(share: F64) {
    x = 0.5 + (share.clamp(0.0, 1.0) - 0.5) * @hidden
    @zoom = Zoom.new(scale: @zoom.scale, x: x, y: @zoom.y)
  }

  fn turn_wheel(event: PointerEvent) {
    @is_strolling = false
    if event.ctrl or event.meta { return }
    event.prevent_default()
    scroll_to(@along + (event.dx + event.dy) / (event.width * @zoom.scale * @hidden))
  }

  fn fit(frame: HTMLElement) {
    if @zoom.scale != @fitted_scale { return }
    if not share_at(@spot).is_near(@along, 0.001) { @spot = @zoom.x }
    box = frame.get_bounding_client_rect()
    shape = box.height / max(box.width, 1.0)
    @zoom = Zoom.new(scale: shape * panorama.size.x / panorama.size.y)
    @fitted_scale = @zoom.scale
    scroll_to(share_at(@spot))
  }

  fn stroll(frame: HTMLElement) {
    fit(frame)
    ResizeObserver(_ => fit(frame)).observe(frame)
    scroll_to(0.0)
    start = await Window.next_frame()
    while @along < 0.9999 {
      now = await Window.next_frame()
      if not @is_strolling { return }
      scroll_to((now - start - 1500.0) / stroll_ms)
    }
  }

  <div class="promenade" on.pointerdown={@is_strolling = false} on.keydown={@is_strolling = false}>
    <div class="close-up" on.wheel={turn_wheel(event)} on.mount={await stroll(element)}>
      <Zoomable label="The finished serpent" zoom={edit @zoom} fills={true} most={24.0}>
        <canvas id="serpent" on.mount={watch(element)}></canvas>
      </Zoomable>
    </div>
    <div class="overview" style.--seen="{100.0 / @zoom.scale}%">
      <canvas id="overview" aria-hidden="true" on.mount={watch(element)}></canvas>
      <input
        type="range"
        aria-label="Scroll along the serpent"
        min="0"
        max="1"
        step="any"
        value={@along}
        on.input={
          @is_strolling = false
          scroll_to(value)
        }
      />
    </div>
    if @is_blank { <BlankNotice/> }
  </div>
}
