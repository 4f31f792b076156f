// The screen on which the game is played.
import icons { Icon }
import ./board { Board }
import ./coach
import ./help { Help }
import ./rules/day { Pace, crew_size }
import ./rules/serpent { plot_count }
import ./shelf/files
import ./sound
import ./stage { Stage }
import ./state/game
import ./state/questions
import ./state/screen

pub view Worksite() {
  <header>
    <h1>"Shards for the Serpent"</h1>
    <p class="stretch">
      "Stretch {game.day.done.size / crew_size + 1} of {plot_count / crew_size}"
    </p>
    <button class="ghost" aria-label="Design" on.click={screen.open_board()}>
      <Icon name={icons.palette}/><span class="wide-only">"Design"</span>
    </button>
    if not files.numbers.is_empty() {
      <button class="ghost" aria-label="Last serpent" on.click={screen.visit_last_serpent()}>
        <Icon name={icons.image}/><span class="wide-only">"Last serpent"</span>
      </button>
    }
    <button
      class="ghost icon"
      aria-label="Sound"
      aria-pressed={sound.is_on}
      on.click={sound.toggle()}
    >
      <Icon name={if sound.is_on { icons.volume_2 } else { icons.volume_x }}/>
    </button>
    <button class="ghost" aria-label="Pause and help" on.click={screen.pause()}>
      <Icon name={icons.pause}/><span class="wide-only">"Pause and help"</span>
    </button>
  </header>
  <Stage/>
  <Footer/>
  if screen.is_paused { <Help/> }
  if screen.is_designing { <Board/> }
}

view Footer() {
  <footer>
    <p class="coach" role="status">{coach.advice}</p>
    if game.day.is_serpent_begun() {
      <button disabled={not game.day.can_call_cart()} on.click={game.call_cart()}>
        <Icon name={icons.bell}/>"More plates"
      </button>
      <button disabled={not game.day.can_sprinkle()} on.click={game.sprinkle()}>
        <Icon name={icons.droplets}/>"Sprinkle"
      </button>
      <button disabled={game.day.phase is not :working} on.click={questions.let_harden()}>
        "Let it harden"<Icon name={icons.arrow_right}/>
      </button>
    } else {
      <div class="segmented" role="group" aria-label="Pace">
        for pace in Pace.all {
          <button aria-pressed={pace == game.day.pace} on.click={game.load_day(pace)}>
            {pace.label}
          </button>
        }
      </div>
    }
  </footer>
}
