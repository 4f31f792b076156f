// A card under each patch says what its setter wants, and how long the mortar has left.
import ./art/patterns { inks }
import ./art/station { hurry_ms }
import ./crew
import ./hand
import ./rules/day { crew_size }
import ./state/game
import ./words

// How far below the middle of a patch its card is, and the furthest that the card's foot may be.
// That's just short of the tarp, which matters once the lettering stops shrinking with the stage.
const card_drop = 150.0
const foot_drop = 190.0

// The style sheet makes a card this many times as high as its lettering.
const card_height = 2.25

pub view Cards() {
  if game.day.phase is not :walking(_) {
    for number in 0..crew_size { <Card number={number}/> }
  }
}

view Card(number: Int) {
  live setter = game.day.setters[number]
  live wet_ms = @setter.patch.wet_ms

  // A sprinkle can take a clock above the time that it started with.
  live wet_percent = min(@wet_ms * 100 / game.day.pace.wet_ms(number), 100)
  live glaze = @setter.wish()?.glaze

  station = game.layout.station(number)
  scale = game.layout.scale
  font_size = max(14.0 * scale, min(27.0 * scale, 10.0))
  drop = min(card_drop, foot_drop - card_height * font_size / scale)

  <button
    class="plain setter"
    class.hurry={0 < @wet_ms <= hurry_ms}
    class.cramped={scale < 0.7}
    class.hard={@wet_ms == 0}
    style.left="{station.x * scale}px"
    style.top="{(station.y + drop) * scale}px"
    style.font-size="{font_size}px"
    style.width="{244.0 * scale}px"
    on.click={hand.toss_chosen(number)}
    on.focus={hand.face(number)}
    on.blur={hand.face(none)}
    // A card that had the focus as the last stretch ended got no blur.
    on.mount={hand.face(none)}
  >
    <span class="key">{number + 1}</span>
    // On a small card, the name and then the cover make way for the color and the time.
    <b class.sr-only={scale < 0.58}>{crew.name(number)}</b>
    if @glaze is some(glaze) {
      <span class="wish" style.color={inks(glaze).dark}>{glaze.name}</span>
    } else {
      <span class="wish">
        if @setter.is_full() { "full!" } else { "hardened" }
      </span>
    }
    <span class="covered" class.sr-only={scale < 0.45}>
      {words.percent(@setter.patch.covered())}
    </span>
    <span class="time">{words.countdown(@wet_ms)}</span>
    <span class="wetness" style.width="{@wet_percent}%"></span>
  </button>
}
