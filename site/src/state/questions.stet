// The three things that can't be undone, each of which asks first.
import widgets/dialog
import ../shelf/files
import ../shelf/identity
import ./game
import ./screen
import ./sharing

pub action let_harden() {
  skip if running

  detail = "All four patches will stay just as they are, and nothing more can be added to them."
  if await dialog.confirm("Finish this stretch?", detail: detail, accept: "Finish it") {
    game.let_harden()
  }
}

pub action start_over() {
  skip if running

  // Another tab may put another serpent in its place while the player decides.
  asked_about = identity.of(game.day)
  detail = "The serpent that you’re working on will be lost."
  if await dialog.confirm(
    "Start a new serpent?",
    detail: detail,
    accept: "Start anew",
    is_destructive: true,
  ) {
    sharing.read_again()
    sharing.go_on_from(asked_about)
    screen.close_all()
  }
}

// The help goes if another tab finishes the serpent, and would come back on top of the question.
task keep_question_on_top {
  run while start_over.running and not screen.is_at_work

  screen.close_help()
}

pub action remove_serpent(place: Int) {
  skip if running

  // Another tab may change its place while the player decides.
  number = files.numbers[place]
  detail = "It will be gone for good. Your other serpents will stay."
  if await dialog.confirm(
    "Remove this serpent?",
    detail: detail,
    accept: "Remove it",
    is_destructive: true,
  ) {
    screen.stay_near(number)
    files.remove(number)
  }
}
