// The whole game can be played from the keyboard.
import browser
import widgets/shortcuts { Command }
import ./crew
import ./hand
import ./rules/shard { Shard }
import ./state/game
import ./state/screen

pub type Order = next | previous | snap | toss(Int) | cart | sprinkle | pause

pub const commands: List<Command<Order>> = [
  Command { id: Order.next, label: "Next piece", keys: "right" },
  Command { id: Order.previous, label: "Previous piece", keys: "left" },
  Command { id: Order.snap, label: "Break it", keys: "b" },
  Command { id: Order.toss(0), label: "Toss it to {crew.name(0)}", keys: "1" },
  Command { id: Order.toss(1), label: "Toss it to {crew.name(1)}", keys: "2" },
  Command { id: Order.toss(2), label: "Toss it to {crew.name(2)}", keys: "3" },
  Command { id: Order.toss(3), label: "Toss it to {crew.name(3)}", keys: "4" },
  Command { id: Order.cart, label: "Call for more plates", keys: "c" },
  Command { id: Order.sprinkle, label: "Sprinkle the mortar", keys: "s" },
  Command { id: Order.pause, label: "Pause", keys: "p" },
]

var listener = shortcuts.Listener()

pub fn press(event: KeyEvent) {
  match @listener.press(KeyEvent { ..event, key: meaning(event) }, commands) else return {
    :next => choose_along(1)
    :previous => choose_along(-1)
    :snap => use_piece(shard => game.snap(shard.id))
    :toss(setter) => use_piece(shard => game.toss(shard.id, setter, from: shard.position))
    :cart => game.call_cart()
    :sprinkle => game.sprinkle()
    :pause => screen.pause()
  }
}

// What a key counts as. Where its keyboard may have no other way to give an order, that's what the
// key in its place types on a US one.
fn meaning(event: KeyEvent) -> Text {
  if commands.any(it => it.keys == event.key.lower_ascii()) { return event.key }
  if event.code.strip_prefix("Digit") is some(digit) { return digit }
  if event.code.strip_prefix("Key") is some(letter) and has_foreign_letter(event.key) {
    return letter.lower_ascii()
  }

  event.key
}

// Thai and Hindi write their vowels as marks, and one Arabic key types two letters.
fn has_foreign_letter(typed: Str) -> Bool {
  RegExp(`(?![\p{Script=Latin}\p{Script=Common}\p{Script=Inherited}])[\p{L}\p{M}]`, "u").test(typed)
}

// Steps through the pieces from left to right, and round again.
fn choose_along(step: Int) {
  row = game.day.tarp.shards.sorted_by(shard => shard.position.x)
  if row.is_empty() { return }
  at = row.find_where(shard => shard.id == hand.chosen?.id) else if step > 0 { -1 } else { 0 }
  hand.choose(row[(at + step).floor_mod(row.size)].id)
}

// If that uses up the chosen piece, the nearest one of its color is chosen in its place.
fn use_piece(act: fn(Shard)) {
  shard = copy (hand.in_hand else return)
  was_chosen = shard.id == hand.chosen?.id
  act(shard)
  if not was_chosen { return }
  nearest: read Shard? = game.day.tarp.shards.min_by(other => {
    is_unlike = other.piece.plate.glaze != shard.piece.plate.glaze
    (is_unlike, other.position.distance_to(shard.position))
  })

  hand.choose(nearest?.id)
}
