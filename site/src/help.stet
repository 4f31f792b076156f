import widgets/dialog { Dialog }
import widgets/shortcuts
import ./keys
import ./rules/patch { sprinkle_ms }
import ./state/game
import ./state/questions
import ./state/screen

pub view Help() {
  <Dialog class="help" aria-label="How to play" on.close={screen.close_all()}>
    <header class="row">
      <h2>"The mortar can wait"</h2>
      <button class="primary end" autofocus on.click={screen.close_all()}>"Carry on"</button>
    </header>
    <div class="columns">
      <ol class="wide">
        <li><b>"Break. "</b>"Draw a stroke across a plate."</li>
        <li>
          <b>"Toss. "</b>
          "Drag or flick a shard to a setter. Their bubble shows their largest gap, "
          "and the mortar is stained with the colors that it’s meant to have. "
          "With keys, tab to a setter’s card to see where the chosen shard would go."
        </li>
        <li>
          <b>"Snap. "</b>
          "A shard that won’t fit comes back, usually with a chalk line on it. "
          "Start a stroke beside the shard, and follow the line."
        </li>
        <li>
          <b>"Hurry. "</b>
          "Hard mortar takes nothing more. Whatever you’ve done by then is part of the serpent, "
          "bald spots and odd colors too."
        </li>
        <li>
          <b>"Sprinkle. "</b>
          "Once in each stretch, the watering can gives the mortar that’s still wet "
          "{sprinkle_ms / 1000} more seconds."
        </li>
      </ol>
      <shortcuts.Sheet commands={keys.commands}/>
    </div>
    if game.day.is_serpent_begun() {
      <button on.click={questions.start_over()}>"Start over"</button>
    }
  </Dialog>
}
