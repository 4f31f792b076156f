import test_tabs { css, open_tab, wait }
import ../player { Player, share_of_patch }
import ../saves { saved_record, saved_wet_ms }
import ../steps {
  all_bare, break_a_plate, full_times, let_harden, let_plates_land, set_shards, start_over,
}

with test_tabs

test "work survives a reload, until the player starts over" {
  var player = Player()
  shard = player.smash(:green)[0]
  player.drag(shard.position, player.patch(0))
  wait(1500ms)
  player.tab.reload()
  expect player.covered() == [share_of_patch([shard]), "0%", "0%", "0%"]
  expect player.times()[0] == "1:28"
  start_over(player.tab)
  player.tab.reload()
  expect player.covered() == all_bare and player.times() == full_times
}

test "a reload doesn't soften hardened mortar" {
  var player = Player()
  _ = player.smash(:green)
  let_harden(player.tab)
  wait(250ms)
  player.tab.reload()
  expect player.tab.is_visible("Stretch 2 of 3")
}

test "a reload doesn't turn the clocks back, however long ago the last shard was set" {
  var player = Player()
  player.drag(player.smash(:green)[0].position, player.patch(0))
  wait(6s)
  expect player.times() == ["1:23", "1:43", "2:03", "2:23"]
  player.tab.reload()
  expect player.times() == ["1:23", "1:43", "2:03", "2:23"]
}

// A tab that crashes gets no chance to save.
test "the clocks are kept while they run, even before a shard is set" {
  var player = Player()
  _ = player.smash(:green)
  wait(2500ms)
  expect open_tab("/").texts(css(".time")) == ["1:27", "1:47", "2:07", "2:27"]
}

test "not even part of a second is won back by leaving the page" {
  var player = Player()
  _ = player.smash(:green)
  wait(500ms)
  expect saved_wet_ms(player.tab) == 89_000
  if each(true, false) { player.tab.reload() } else { player.tab.hide() }
  expect saved_wet_ms(player.tab) == 88_500
}

test "leaving before the first break keeps nothing" {
  player = Player()
  player.tab.reload()
  expect saved_wet_ms(player.tab) is none and player.tab.is_visible("Frantic")
}

test "the first break is kept at once, though no time has passed" {
  player = Player()
  break_a_plate(player.tab)
  expect saved_record(player.tab)?.begun_count() == 4
  player.tab.reload()
  expect player.times() == full_times and not player.tab.is_visible("Frantic")
}

test "the game can be played and started over when nothing more can be saved" {
  player = Player()
  set_shards(player.tab, [1])
  player.tab.set_storage_full(true)
  set_shards(player.tab, [2])
  expect player.covered().map(it => it != "0%") == [true, true, false, false]
  start_over(player.tab)
  let_plates_land()
  set_shards(player.tab, [3])
  expect player.covered().map(it => it != "0%") == [false, false, true, false]
}

// A test can't kill its browser, but the area that's read here is the one that Stet brings back
// after that.
test "hardened mortar is kept where it outlasts a browser that's killed" {
  player = Player()
  set_shards(player.tab, [1])
  let_harden(player.tab)
  wait(250ms)
  expect saved_record(player.tab)?.patches.map(it => (it.tiles.size, it.wet_ms))
    == [(1, 0), (0, 0), (0, 0), (0, 0)]
}
