import test_tabs { css, wait }
import ../player { Player, share_of_patch, small_player }
import ../rules/samples { hard_record }
import ../saves { overwrite, save_of, saved_record, saved_text, saved_wet_ms }
import ../steps { all_bare, break_a_plate, full_times, let_harden, set_shards, start_over }

with test_tabs

test "a stretch that hardens in one tab is over in another too" {
  set_time_limit(3m)
  var first = small_player()
  second = small_player()
  if each(false, true) { second.tab.hide() }
  _ = first.smash(:green)
  let_harden(first.tab)
  wait(500ms)
  second.tab.show()
  set_shards(second.tab, [1])
  expect second.tab.count(css(".setter.hard")) == 4 and second.covered() == all_bare
  first.tab.reload()
  wait(4s)
  expect first.tab.is_visible("Stretch 2 of 3") and first.covered() == all_bare
}

test "a tab that never heard of the hardening can't add a shard either" {
  player = Player()
  record = hard_record(1, 0)
  break_a_plate(player.tab)
  player.tab.press("1")
  wait(1s)
  overwrite(player.tab, save_of(0, record), is_heard: false)
  wait(4s)
  expect player.tab.is_visible("Stretch 2 of 3") and player.covered() == all_bare
  expect saved_record(player.tab) == record
}

test "two tabs that are played at once share one bench, and one set of clocks" {
  set_time_limit(3m)
  var first = small_player(), second = small_player()
  (green, coral) = (first.smash(:green)[0], second.smash(:coral)[0])
  first.drag(green.position, first.patch(0))
  second.drag(coral.position, second.patch(1))
  wait(2s)
  for player in [first, second] {
    expect player.covered() == [share_of_patch([green]), share_of_patch([coral]), "0%", "0%"]
    expect player.times()[0] == "1:26"
  }

  start_over(first.tab)
  wait(2s)
  expect [first, second].all(it => it.covered() == all_bare and it.times() == full_times)
}

test "hardening is saved again if another tab's save of the same moment overwrites it" {
  player = small_player()
  set_shards(player.tab, [1])
  stale = saved_text(player.tab)
  let_harden(player.tab)
  wait(250ms)
  overwrite(player.tab, stale)
  expect saved_wet_ms(player.tab) == 0
}

test "whichever older save comes back, the shards and the hardening that it lacks are put back" {
  set_time_limit(2m)
  player = small_player()
  var saves = List<Text?>()
  for step in 0..4 {
    if step < 3 { set_shards(player.tab, [1 + step % 2]) } else { let_harden(player.tab) }
    wait(250ms)
    work = saved_record(player.tab)?.patches.map(it => (it.tiles, it.wet_ms == 0))
    for stale in saves {
      overwrite(player.tab, stale)
      expect saved_record(player.tab)?.patches.map(it => (it.tiles, it.wet_ms == 0)) == work
    }

    saves.push(saved_text(player.tab))
  }
}
