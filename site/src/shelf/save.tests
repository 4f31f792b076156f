import test_tabs { css, open_tab, wait }
import ../player { Player, share_of_patch, small_player }
import ../rules/samples { hard_record }
import ../saves { overwrite, save_of, saved_record, saved_text }
import ../steps {
  all_bare, break_a_plate, full_times, let_harden, let_plates_land, set_shards, start_over,
}

with test_tabs

test "work survives a reload, until the player starts over" {
  var player = Player()
  shard = player.smash(:green)[0]
  player.drag(shard.position, player.patch(0))
  wait(1500ms)
  player.tab.reload()
  expect player.covered() == [share_of_patch([shard]), "0%", "0%", "0%"]
  expect player.times()[0] == "1:28"
  start_over(player.tab)
  player.tab.reload()
  expect player.covered() == all_bare and player.times() == full_times
}

test "a reload doesn't soften hardened mortar" {
  var player = Player()
  _ = player.smash(:green)
  let_harden(player.tab)
  wait(250ms)
  player.tab.reload()
  expect player.tab.is_visible("Stretch 2 of 3")
}

test "a reload doesn't turn the clocks back, however long ago the last shard was set" {
  var player = Player()
  player.drag(player.smash(:green)[0].position, player.patch(0))
  wait(6s)
  expect player.times() == ["1:23", "1:43", "2:03", "2:23"]
  player.tab.reload()
  expect player.times() == ["1:23", "1:43", "2:03", "2:23"]
}

// A tab that crashes gets no chance to save.
test "the clocks are kept while they run, even before a shard is set" {
  var player = Player()
  _ = player.smash(:green)
  wait(2500ms)
  expect open_tab("/").texts(css(".time")) == ["1:27", "1:47", "2:07", "2:27"]
}

fn kept_wet_ms(player: Player) -> Int? { (try saved_record(player.tab)).patches[0].wet_ms }

test "not even part of a second is won back by leaving the page" {
  var player = Player()
  _ = player.smash(:green)
  wait(500ms)
  expect kept_wet_ms(player) == 89_000
  if each(true, false) { player.tab.reload() } else { player.tab.hide() }
  expect kept_wet_ms(player) == 88_500
}

test "leaving before the first break keeps nothing" {
  player = Player()
  player.tab.reload()
  expect kept_wet_ms(player) is none and player.tab.is_visible("Frantic")
}

test "the first break is kept at once, though no time has passed" {
  player = Player()
  break_a_plate(player.tab)
  expect saved_record(player.tab)?.begun_count() == 4
  player.tab.reload()
  expect player.times() == full_times and not player.tab.is_visible("Frantic")
}

test "a stretch that hardens in one tab is over in another too" {
  set_time_limit(3m)
  var first = small_player()
  second = small_player()
  if each(false, true) { second.tab.hide() }
  _ = first.smash(:green)
  let_harden(first.tab)
  wait(500ms)
  second.tab.show()
  set_shards(second.tab, [1])
  expect second.tab.count(css(".setter.hard")) == 4 and second.covered() == all_bare
  first.tab.reload()
  wait(4s)
  expect first.tab.is_visible("Stretch 2 of 3") and first.covered() == all_bare
}

test "a tab that never heard of the hardening can't add a shard either" {
  player = Player()
  record = hard_record(1, 0)
  break_a_plate(player.tab)
  player.tab.press("1")
  wait(1s)
  overwrite(player.tab, save_of(0, record), is_heard: false)
  wait(4s)
  expect player.tab.is_visible("Stretch 2 of 3") and player.covered() == all_bare
  expect saved_record(player.tab) == record
}

test "two tabs that are played at once share one bench, and one set of clocks" {
  set_time_limit(3m)
  var first = small_player(), second = small_player()
  (green, coral) = (first.smash(:green)[0], second.smash(:coral)[0])
  first.drag(green.position, first.patch(0))
  second.drag(coral.position, second.patch(1))
  wait(2s)
  for player in [first, second] {
    expect player.covered() == [share_of_patch([green]), share_of_patch([coral]), "0%", "0%"]
    expect player.times()[0] == "1:26"
  }

  start_over(first.tab)
  wait(2s)
  expect [first, second].all(it => it.covered() == all_bare and it.times() == full_times)
}

test "the game can be played and started over when nothing more can be saved" {
  player = Player()
  set_shards(player.tab, [1])
  player.tab.set_storage_full(true)
  set_shards(player.tab, [2])
  expect player.covered().map(it => it != "0%") == [true, true, false, false]
  start_over(player.tab)
  let_plates_land()
  set_shards(player.tab, [3])
  expect player.covered().map(it => it != "0%") == [false, false, true, false]
}

// A test can't kill its browser, but the area that's read here is the one that Stet brings back
// after that.
test "hardened mortar is kept where it outlasts a browser that's killed" {
  player = Player()
  set_shards(player.tab, [1])
  let_harden(player.tab)
  wait(250ms)
  expect saved_record(player.tab)?.patches.map(it => (it.tiles.size, it.wet_ms))
    == [(1, 0), (0, 0), (0, 0), (0, 0)]
}

test "hardening is saved again if another tab's save of the same moment overwrites it" {
  player = small_player()
  set_shards(player.tab, [1])
  stale = saved_text(player.tab)
  let_harden(player.tab)
  wait(250ms)
  overwrite(player.tab, stale)
  expect kept_wet_ms(player) == 0
}

test "whichever older save comes back, the shards and the hardening that it lacks are put back" {
  set_time_limit(2m)
  player = small_player()
  var saves = List<Text?>()
  for step in 0..4 {
    if step < 3 { set_shards(player.tab, [1 + step % 2]) } else { let_harden(player.tab) }
    wait(250ms)
    work = saved_record(player.tab)?.patches.map(it => (it.tiles, it.wet_ms == 0))
    for stale in saves {
      overwrite(player.tab, stale)
      expect saved_record(player.tab)?.patches.map(it => (it.tiles, it.wet_ms == 0)) == work
    }

    saves.push(saved_text(player.tab))
  }
}
