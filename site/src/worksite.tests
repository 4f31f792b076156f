import test_tabs { BrowserTab, becomes_true, css, wait }
import ./geometry/polygon { Polygon }
import ./geometry/vector { Vector }
import ./player { Player, share_of_patch, small_player }
import ./rules/footprint { Footprint }
import ./rules/patch { Tile }
import ./rules/record { PatchRecord, Record }
import ./rules/samples { bare_record, strips }
import ./rules/serpent { Plot, top }
import ./saves { open_save, overwrite, save_of, saved_record }
import ./steps { break_a_plate, let_plates_land }

with test_tabs

test "a plate can be chosen, broken and shared among all four setters with keys alone" {
  player = Player()
  leftmost = player.twin.tarp.shards.sorted_by(it => it.position.x)[0].piece.plate.glaze
  for key in ["1", "b", "right", "1"] { player.tab.press(key) }
  expect player.advice() == "A {leftmost.name} plate. Tap it again or press B to break it."
  for key in ["b", "1", "2", "3", "4"] { player.tab.press(key) }
  wait(1500ms)
  expect not player.covered().has("0%")
}

test "the player isn't told to snap a chip that can't be snapped" {
  player = Player()
  player.tab.press("right")
  for _ in 0..15 { player.tab.press("b") }
  expect player.advice() == "A turquoise shard. Pick a setter. It’s too small to snap."
}

test "a number tosses the shard that's under the mouse" {
  var player = Player()
  shard = player.smash(:cobalt)[0]
  player.point_at(shard.position)
  expect player.advice().starts_with("A cobalt shard.")
  player.tab.press("3")
  wait(1500ms)
  expect player.covered() == ["0%", "0%", share_of_patch([shard]), "0%"]
}

test "holding a shard over a patch says whether its color is wanted there" {
  var player = Player()
  player.hold(player.smash(:green)[0].position, player.patch(0))
  expect player.advice() == "Núria has just the place for it."
  player.point_at(player.patch(1))
  expect player.advice() == "Pau has room for it, but on the wrong color."
  player.point_at(Vector(500.0, 200.0))
  expect player.advice().starts_with("A green shard.")
}

test "tabbing to a setter's card says whether the chosen shard's color is wanted there" {
  var player = Player()
  shard = player.smash(:green)[0]
  player.drag(shard.position, shard.position)
  player.tab.focus(css(".setter", showing: "Núria"))
  expect player.advice() == "Núria has just the place for it."
  player.tab.press("tab")
  expect player.advice() == "Pau has room for it, but on the wrong color."
  player.tab.focus("Sound")
  expect player.advice().starts_with("A green shard.")
}

test "a cart that's been called is away for four seconds" {
  tab = Player().tab
  break_a_plate(tab)
  expect becomes_true(5s, () => tab.is_enabled("More plates"))
  tab.press("c")
  wait(3750ms)
  expect tab.is_disabled("More plates")
  wait(250ms)
  expect tab.is_enabled("More plates")
}

test "a shard that's tossed at hardened mortar comes back, while the others work on" {
  set_time_limit(3m)
  player = small_player()
  player.tab.click("Frantic")
  expect player.times() == ["0:40", "0:50", "1:00", "1:10"]
  let_plates_land()
  break_a_plate(player.tab)
  wait(40s)
  for key in ["1", "2"] { player.tab.press(key) }
  wait(1500ms)
  expect player.advice() == "Too late: Núria’s mortar has hardened."
  expect player.tab.texts(css(".hard .wish")) == ["hardened"]
  expect player.covered()[0] == "0%" and player.covered()[1] != "0%"
}

fn open_stretch(record: Record) -> BrowserTab {
  tab = open_save(save_of(0, record))
  let_plates_land()
  tab
}

test "a stretch that has hardened ends, though the player goes on tossing" {
  set_time_limit(2m)
  tab = open_stretch(bare_record([0, 0, 0, 2000]))
  tab.press("right")
  for turn in 0..20 {
    for key in ["b", "1"] { tab.press(key) }
    wait(500ms)
    if turn == 2 {
      expect tab.texts(css(".coach")) == ["Too late: Núria’s mortar has hardened."]
    }
  }

  expect tab.texts(css(".stretch")) == ["Stretch 2 of 3"]
}

test "a setter who's given too much hands some back with a chalk line" {
  set_time_limit(3m)
  player = small_player()
  player.tab.press("right")
  for _ in 0..30 {
    if player.advice().contains(" plate.") { player.tab.press("b") }
    player.tab.press("4")
  }

  expect becomes_true(
    25s,
    () => player.advice() == "Jordi can’t fit that. Snap it along the chalk line.",
  )
}

// A patch that isn't full has only a slit left, which is too narrow for any chalk line to help.
fn open_crowded(is_full: [Bool]) -> BrowserTab {
  patches = List.filled_by(4, i => {
    PatchRecord { tiles: strips(Plot(i), if is_full[i] { 0.0 } else { 10.0 }), wet_ms: 60_000 }
  })

  open_stretch(Record { pace: :steady, patches })
}

fn advice_on_handing_back(tab: BrowserTab, setter: Int) -> Text {
  tab.press("{setter + 1}")
  wait(1500ms)
  tab.texts(css(".coach")).join("")
}

test "a setter whose patch is full says so, and one who has a gap asks for a smaller piece" {
  tab = open_crowded([false, false, false, true])
  expect tab.texts(css(".wish")) == ["saffron", "coral", "saffron", "full!"]
  break_a_plate(tab)
  expect advice_on_handing_back(tab, 1) == "Pau can’t fit that. Try a much smaller piece."
  expect advice_on_handing_back(tab, 3) == "Jordi’s patch is full."
}

test "whoever hands back a shard with no chalk line, the advice agrees with their card" {
  set_time_limit(2m)
  parity = each(0, 1)
  tab = open_crowded(List.filled_by(4, i => i % 2 == parity))
  break_a_plate(tab)
  for setter, name in tab.texts(css(".setter b")) {
    advice = advice_on_handing_back(tab, setter)
    if tab.texts(css(".wish"))[setter] == "full!" {
      expect advice == "{name}’s patch is full."
    } else {
      expect advice == "{name} can’t fit that. Try a much smaller piece."
    }
  }
}

test "a shard that doesn't fit, held over a patch, gets the advice that agrees with its card" {
  set_time_limit(2m)
  parity = each(0, 1)
  tab = open_crowded(List.filled_by(4, i => i % 2 == parity))
  break_a_plate(tab)
  for setter, name in ["Núria", "Pau", "Amina", "Jordi"] {
    tab.focus(css(".setter", showing: name))
    expect (tab.texts(css(".wish"))[setter] == "full!") == (setter % 2 == parity)
    if setter % 2 == parity {
      expect tab.texts(css(".coach")) == ["{name}’s patch is full."]
    } else {
      expect tab.texts(css(".coach")) == ["{name} has no gap that this fits. Snap it smaller."]
    }
  }
}

test "the advice follows the card, if the patch fills up just after a shard has come back" {
  tab = open_crowded([false, false, false, false])
  break_a_plate(tab)
  expect advice_on_handing_back(tab, 3) == "Jordi can’t fit that. Try a much smaller piece."
  var kept = saved_record(tab) else panic("the bench has been saved")
  edit tiles = kept.patches[3].tiles
  (x, y) = (Plot(3).middle.x, Plot(3).middle.y)
  tiles.push(Tile {
    ..tiles[0],
    footprint: Footprint.under(Polygon.box(x - 4.0, y - 68.0, x + 4.0, y + 68.0)),
  })

  overwrite(tab, save_of(0, kept))
  expect tab.texts(css(".wish"))[3] == "full!"
  expect tab.texts(css(".coach")) == ["Jordi’s patch is full."]
}

test "the player is told when a color has run out and the cart has no room, until they call it" {
  set_time_limit(2m)
  var player = Player()

  // A phone's tarp is too small for this cartload, so the cart won't come by itself.
  _ = player.smash(:coral)
  player.point_at(Vector(0.0, -5.0))
  player.tab.resize(340, 850)
  wait(3s)
  usual = "Drag or flick each shard to a setter who has a gap of its color."
  expect player.advice() == usual

  for _ in 0..60 {
    if player.advice().starts_with("A coral plate") { player.tab.press("b") }
    player.tab.press(if player.advice().starts_with("A coral shard") { "1" } else { "right" })
  }

  // A pause lets go of the chosen piece.
  player.tab.press("p")
  player.tab.click("Carry on")
  wait(500ms)
  expect player.advice()
    == "You’re out of coral. Call for more plates, and the oldest pieces will make way."
  player.tab.click("More plates")
  wait(5s)
  expect player.advice() == usual
}

fn bubble_color(player: Player, setter: Int) -> (Int, Int, Int) {
  on_stage = player.layout.rows[0].origin + top(Plot(setter).middle.x) + Vector(80.0, -76.0)
  color = player.color_at(on_stage - player.layout.tarp_origin)
  (color.r, color.g, color.b)
}

test "a setter's bubble and card both turn to the color of their next gap" {
  var player = Player()
  expect bubble_color(player, 0) == (0xf8, 0xb7, 0x19)
  for shard in player.smash(:saffron)[..4] { player.drag(shard.position, player.patch(0)) }
  wait(3s)
  expect player.tab.texts(css(".wish")) == ["green", "coral", "saffron", "coral"]
  expect bubble_color(player, 0) == (0x3c, 0x96, 0x32)
  expect bubble_color(player, 1) == (0xe2, 0x46, 0x2f)
}

test "pressing things at random never breaks the page" {
  set_time_limit(5m)
  player = Player(width: 900, height: 600)
  break_a_plate(player.tab)
  player.tab.run_random_steps(40)
}
