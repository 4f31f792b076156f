// The watering can, as a player meets it.
import test_tabs { becomes_true, css, wait }
import ./geometry/vector { Vector }
import ./player { Player, share_of_patch, small_player }
import ./rules/samples { bare_record }
import ./saves { open_save, overwrite, save_before_designs, save_of, saved_record, saved_text }
import ./steps {
  break_a_plate, damage_notice, full_times, let_harden, let_plates_land, open_game, start_over,
}

with test_tabs

const sprinkled_times: List<Text> = ["1:45", "2:05", "2:25", "2:45"]

fn begun_at_frantic() -> Player {
  player = small_player()
  player.tab.click("Frantic")
  let_plates_land()
  break_a_plate(player.tab)
  player
}

test "a sprinkle buys 15 seconds, once, and not before the first break" {
  set_time_limit(3m)
  player = small_player()
  player.tab.press("s")
  expect player.times() == full_times
  break_a_plate(player.tab)
  wait(30s)
  expect player.times()[0] == "1:00"
  player.tab.click("Sprinkle")
  expect player.times() == ["1:15", "1:35", "1:55", "2:15"] and player.tab.is_disabled("Sprinkle")
  wait(250ms)
  expect player.advice() == "A sprinkle of water buys 15 seconds."
  player.tab.press("s")
  expect player.times() == ["1:15", "1:35", "1:55", "2:15"]

  // The button had the focus as it was disabled, and the keys still work.
  player.tab.press("p")
  expect player.tab.is_visible("Carry on")
}

test "a clock that's above its start outlasts a reload, and the can stays empty until a new start" {
  set_time_limit(2m)
  player = begun_at_frantic()
  wait(2s)
  expect player.times()[0] == "0:38"
  player.tab.press("s")
  expect saved_record(player.tab)?.is_sprinkled == true
  for _ in 0..2 {
    expect player.times() == ["0:53", "1:03", "1:13", "1:23"]
    expect player.tab.is_disabled("Sprinkle") and not player.tab.is_visible(damage_notice)
    expect not player.tab.overflows_horizontally(css(".setter"))
    player.tab.reload()
    player.tab.press("s")
  }

  player.tab.set_frame_rate(4)
  start_over(player.tab)
  let_plates_land()
  break_a_plate(player.tab)
  expect player.tab.is_enabled("Sprinkle")
}

test "a shard is set in the time that a sprinkle bought, and each clock runs out 15 seconds later" {
  set_time_limit(5m)
  player = begun_at_frantic()
  wait(35s)
  expect player.times()[0] == "0:05"
  player.tab.click("Sprinkle")
  expect player.times()[0] == "0:20"
  wait(10s)
  player.tab.press("1")
  wait(9750ms)
  expect player.covered()[0] != "0%" and player.times()[0] == "0:01"
  wait(250ms)
  expect player.times() == ["0:00", "0:10", "0:20", "0:30"]
  wait(29750ms)
  expect player.times()[3] == "0:01"
  wait(250ms)
  expect player.times()[3] == "0:00"
}

test "the second stretch has one full can, whether or not the first one's was used" {
  set_time_limit(2m)
  player = small_player()
  break_a_plate(player.tab)
  if each(true, false) { player.tab.click("Sprinkle") }
  let_harden(player.tab)
  for _ in 0..8 {
    wait(1s)
    expect player.tab.is_disabled("Sprinkle")
    player.tab.press("s")
  }

  expect player.tab.is_visible("Stretch 2 of 3") and player.times() == full_times
  break_a_plate(player.tab)
  player.tab.click("Sprinkle")
  player.tab.press("s")
  expect player.times() == sprinkled_times and player.tab.is_disabled("Sprinkle")
}

test "a patch that has hardened stays hard when the others are sprinkled" {
  tab = open_save(save_before_designs(0, bare_record([0, 5_000, 25_000, 45_000])))
  tab.click("Sprinkle")
  expect tab.texts(css(".time")) == ["0:00", "0:20", "0:40", "1:00"]
  expect tab.texts(css(".hard .wish")) == ["hardened"]
}

// Looks down the middle of a patch, from its setter's head.
fn sees_a_drop(player: Player, setter: Int) -> Bool {
  List.filled_by(20, i => player.patch(setter) + Vector(0.0, 10.0 * F64(i - 14))).any(point => {
    color = player.color_at(point)
    (color.r, color.g, color.b) == (0x4d, 0xb8, 0xff)
  })
}

test "a few drops fall on the mortar that's wet, and are soon gone" {
  set_time_limit(2m)
  player = Player()
  overwrite(player.tab, save_before_designs(0, bare_record([0, 5_000, 25_000, 45_000])))
  expect not sees_a_drop(player, 1)
  player.tab.press("s")
  wait(500ms)
  expect [0, 1, 2, 3].map(setter => sees_a_drop(player, setter)) == [false, true, true, true]
  wait(2s)
  expect not sees_a_drop(player, 1)
}

test "S does nothing during a pause, or while a dialog is open" {
  set_time_limit(2m)
  player = small_player()
  break_a_plate(player.tab)
  for opener in ["Pause and help", "Design", "Let it harden"] {
    player.tab.click(opener)
    player.tab.press("s")
    player.tab.press("escape")
    expect player.times() == full_times and player.tab.is_enabled("Sprinkle")
  }

  player.tab.press("s")
  expect player.times() == sprinkled_times
}

test "the help tells of the watering can and its key" {
  player = small_player()
  player.tab.press("p")
  expect player.tab.texts(css(".help li")).has(
    "Sprinkle. Once in each stretch, the watering can gives the mortar that’s still wet 15 more seconds."
  )

  expect player.tab.has_text(css(".help dl"), "Sprinkle the mortar")
}

test "the footer's three buttons are in a row and in view on a phone, and Sprinkle works by touch" {
  set_time_limit(3m)
  (width, height) = each((320, 568), (568, 320), (390, 844), (844, 390), (375, 667), (667, 375))
  tab = open_game(width: width, height: height, has_touch: true)
  let_plates_land()
  break_a_plate(tab)
  expect tab.texts(css("footer button")) == ["More plates", "Sprinkle", "Let it harden"]
  footer = tab.bounding_box(css("footer"))
  for box in tab.bounding_boxes(css("footer > *")) {
    expect box.x >= 0.0 and box.x + box.width <= F64(width)
    expect box.y >= footer.y and box.y + box.height <= F64(height)
  }

  buttons = tab.bounding_boxes(css("footer button"))
  expect buttons.all(box => box.y == buttons[0].y)
  tab.tap("Sprinkle")
  expect tab.texts(css(".time")) == sprinkled_times
}

test "a second tab gets the time and the empty can, and keeps its loose shards" {
  set_time_limit(5m)
  var first = small_player(), second = small_player()
  _ = first.smash(:green)
  shards = second.smash(:coral)
  expect becomes_true(30s, () => first.times()[0] == "1:00")
  loose = shards.map(it => second.color_at(it.position))
  first.tab.click("Sprinkle")
  expect second.times() == ["1:15", "1:35", "1:55", "2:15"] and second.tab.is_disabled("Sprinkle")
  second.tab.press("s")
  wait(2s)
  expect [first, second].all(it => it.times() == ["1:13", "1:33", "1:53", "2:13"])
  expect shards.map(it => second.color_at(it.position)) == loose
  second.drag(shards[0].position, second.patch(1))
  wait(1500ms)
  expect second.covered()[1] == share_of_patch(shards[..1])
}

// What another tab would save if it sprinkled now.
fn sprinkled_save(player: Player) -> Text {
  var record = saved_record(player.tab) else panic("the first break is kept")
  record.is_sprinkled = true
  for edit patch in record.patches { patch.added_ms = 15_000 }
  save_of(0, record)
}

test "a tab that hasn't heard of a sprinkle gains it once, whether or not it sprinkles too" {
  set_time_limit(2m)
  var player = small_player()
  shard = player.smash(:green)[0]
  player.drag(shard.position, player.patch(0))
  overwrite(player.tab, sprinkled_save(player), is_heard: false)
  if each(false, true) { player.tab.press("s") }
  wait(2s)
  expect player.times() == ["1:42", "2:02", "2:22", "2:42"] and player.tab.is_disabled("Sprinkle")
  expect player.covered()[0] == share_of_patch([shard])
}

test "a sprinkle is saved again if another tab's save of the same moment overwrites it" {
  player = small_player()
  break_a_plate(player.tab)
  stale = saved_text(player.tab)
  player.tab.click("Sprinkle")
  overwrite(player.tab, stale)
  expect saved_record(player.tab)?.is_sprinkled == true and player.times() == sprinkled_times
}

test "a stretch is only sprinkled once when nothing more can be saved" {
  player = small_player()
  break_a_plate(player.tab)
  player.tab.set_storage_full(true)
  for _ in 0..2 {
    player.tab.press("s")
    wait(1s)
  }

  expect player.times() == ["1:43", "2:03", "2:23", "2:43"] and player.tab.is_disabled("Sprinkle")
}
