// The drawing board, on which the player designs the serpent.
import icons { Icon }
import widgets/dialog { Dialog }
import widgets/tabs
import ./art/ends { End }
import ./art/patterns { inks }
import ./geometry/polygon { Polygon }
import ./rules/design { Motif, PatchDesign, SerpentDesign, classic }
import ./rules/plate { Glaze }
import ./rules/serpent { Plot, plot_count, plot_width, spine }
import ./shelf/files
import ./shelf/save
import ./state/game
import ./state/screen

const patch_numbers = List.filled_by(plot_count, i => i)

pub view Board() {
  live design = save.current.design()
  live begun_count = save.current.begun_count()
  var chosen = min(game.day.begun_count(), plot_count - 1)
  live patch = @design[@chosen]
  live is_fixed = @chosen < @begun_count

  <Dialog class="board" aria-label="Drawing board" on.close={screen.close_all()}>
    <header class="row">
      <h2>"Design the serpent"</h2>
      <button class="primary end" on.click={screen.close_all()}>"Done"</button>
    </header>
    <tabs.Tabs
      id="patches"
      aria-label="Patches"
      items={patch_numbers}
      selected={@chosen}
      on.select={@chosen = value}
    >
      view label(number) {
        <Sketch number={number} design={@design}/>
        <span aria-hidden="true">
          {number + 1} if number < @begun_count { <Icon name={icons.lock}/> }
        </span>
        <span class="sr-only">{describe(number, @design[number], number < @begun_count)}</span>
      }
    </tabs.Tabs>
    <tabs.Panel id="patches">
      <p role="status">{describe(@chosen, @patch, @is_fixed)}</p>
      <fieldset disabled={@is_fixed}>
        <legend>"Motif"</legend>
        <div class="choices">
          for motif in Motif.all {
            <button
              aria-pressed={motif == @patch.motif}
              on.click={game.redesign(:motif(@chosen, motif))}
            >
              {motif.label}
            </button>
          }
        </div>
      </fieldset>
      <Glazes
        title="Motif glaze"
        picked={@patch.motif_glaze}
        is_fixed={@is_fixed}
        on.pick={game.redesign(:motif_glaze(@chosen, value))}
      />
      <Glazes
        title="Ground glaze"
        picked={@patch.ground_glaze}
        is_fixed={@is_fixed}
        on.pick={game.redesign(:ground_glaze(@chosen, value))}
      />
    </tabs.Panel>
    <fieldset disabled={@begun_count == plot_count}>
      <legend>"All open patches"</legend>
      <div class="choices">
        <button on.click={game.redesign(:use_for_all(@chosen))}>"Use for all"</button>
        <button on.click={game.redesign(:same_as(classic))}>"Classic"</button>
        <button
          disabled={files.last_design is none}
          on.click={if files.last_design is some(last) { game.redesign(:same_as(last)) }}
        >
          "Same as last"
        </button>
        <button on.click={game.redesign(:surprise(game.any_seed()))}>"Surprise me"</button>
      </div>
    </fieldset>
  </Dialog>
}

fn describe(number: Int, patch: PatchDesign, is_fixed: Bool) -> Text {
  ground = patch.ground_glaze.name
  look = match patch.motif {
    :plain => "Plain {ground}"
    else => "{patch.motif_glaze.name} {patch.motif.label} on {ground}"
  }

  "Patch {number + 1}: {look}{if is_fixed { ", fixed" } else { "" }}"
}

// These are buttons, since the arrows in a group of radios would swap the glazes in passing.
view Glazes(title: Str, picked: Glaze, is_fixed: Bool, on.pick: Glaze) {
  <fieldset disabled={is_fixed}>
    <legend>{title}</legend>
    <div class="choices">
      for glaze in Glaze.all {
        <button aria-pressed={glaze == picked} on.click={on.pick(glaze)}>
          <span class="swatch" style.background-color={inks(glaze).main}></span>{glaze.name}
        </button>
      }
    </div>
  </fieldset>
}

// One patch, in the park's coordinates. The head and the tail hang out of the first and the last.
view Sketch(number: Int, design: SerpentDesign) {
  plot = Plot(number, design: design)

  <svg class="sketch" viewBox="{plot_width * F64(number)} 130 {plot_width} 212" aria-hidden="true">
    if number == 0 { <Outline end={End.head} glaze={Glaze.green}/> }
    if number == plot_count - 1 { <Outline end={End.tail} glaze={Glaze.coral}/> }
    <path d={path_around([plot.rim])} fill={inks(plot.design.ground_glaze).main}/>
    <path d={path_around(plot.motif_parts)} fill={inks(plot.design.motif_glaze).main}/>
    <path class="rim" d={path_around([plot.rim])}/>
  </svg>
}

view Outline(end: End, glaze: Glaze) {
  <g transform="translate({end.x} {spine(end.x)})">
    <path d={end.outline()} fill={inks(glaze).light}/>
    if end is :head { <circle cx="-104" cy="-42" r="14"/> }
  </g>
}

fn path_around(parts: [Polygon]) -> Text {
  parts.map(part => "M{part.corners.map(it => "{it.x} {it.y}").join(" ")}Z").join("")
}
