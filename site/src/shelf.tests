import json
import test_tabs { css, open_tab, wait }
import ./player { Player, all_bare, full_times, share_of_patch }

with test_tabs

test "work survives a reload, until the player starts over" {
  var player = Player()
  shard = player.smash(:green)[0]
  player.drag(shard.position, player.patch(0))
  wait(1500ms)
  player.tab.reload()
  expect player.covered() == [share_of_patch([shard]), "0%", "0%", "0%"]
  expect player.times()[0] == "1:28"
  for button in ["Pause and help", "Start over", "Start anew"] {
    player.tab.click(button)
    wait(500ms)
  }

  player.tab.reload()
  expect player.covered() == all_bare and player.times() == full_times
}

test "a reload doesn't soften hardened mortar" {
  var player = Player()
  _ = player.smash(:green)
  player.finish_stretch()
  wait(250ms)
  player.tab.reload()
  expect player.tab.is_visible("Stretch 2 of 3")
}

test "a reload doesn't turn the clocks back, however long ago the last shard was set" {
  var player = Player()
  player.drag(player.smash(:green)[0].position, player.patch(0))
  wait(6s)
  expect player.times() == ["1:23", "1:43", "2:03", "2:23"]
  player.tab.reload()
  expect player.times() == ["1:23", "1:43", "2:03", "2:23"]
}

// A tab that crashes gets no chance to save.
test "the clocks are kept while they run, even before a shard is set" {
  var player = Player()
  _ = player.smash(:green)
  wait(2500ms)
  expect open_tab("/").texts(css(".time")) == ["1:27", "1:47", "2:07", "2:27"]
}

fn kept_wet_ms(player: Player) -> Int? {
  kept = try json.try_decode<Kept>(try player.tab.stored(:local, "current serpent"))
  (try kept.record).patches[0].wet_ms
}

test "not even part of a second is won back by leaving the page" {
  var player = Player()
  _ = player.smash(:green)
  wait(500ms)
  expect kept_wet_ms(player) == 89_000
  if each(true, false) { player.tab.reload() } else { player.tab.hide() }
  expect kept_wet_ms(player) == 88_500
}

test "leaving before the first break keeps nothing" {
  player = Player()
  player.tab.reload()
  expect kept_wet_ms(player) is none and player.tab.is_visible("Frantic")
}

test "what can't be read back gives a fresh bench" {
  player = Player()
  damaged = each("\{", `{"record":{"pace":"steady","patches":[]}}`)
  for key in ["current serpent", "finished serpent"] { player.tab.store(:local, key, damaged) }
  player.tab.reload()
  expect player.times() == full_times
}
