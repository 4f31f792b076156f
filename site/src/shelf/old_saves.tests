// The page takes up each of the older forms of save, which rules/kept/old_saves.stet names.
import json
import test_tabs { BrowserTab, css, wait }
import ../board
import ../player { Player }
import ../rules/samples { bare_record, finished, tiled }
import ../saves {
  open_save, overwrite, plant_old_current, plant_old_finished, save_before_designs,
  save_before_files, save_of,
}
import ../steps {
  begin_stretch, expect_fresh_bench, on_show, open_game, reload, remove_serpent, start_over,
}

with test_tabs

test "the bench of a two-slot save is taken up, and doesn't come back once it's given up" {
  player = Player()
  plant_old_current(player.tab, save_of(4, tiled(1)))
  player.tab.reload()
  expect player.tab.is_visible("Stretch 2 of 3")
  start_over(player.tab)
  player.tab.reload()
  expect player.tab.is_visible("Stretch 1 of 3")
}

test "the finished serpent of a two-slot save can still be visited" {
  tab = open_save(save_of(1, tiled(1)))
  plant_old_finished(tab, save_of(0, tiled(3)))
  tab.reload()
  tab.click("Last serpent")
  expect tab.texts(css("dd"))[0] == "12"
}

test "both serpents of a save from before files are kept, and one that's given up isn't added to them" {
  set_time_limit(2m)
  tab = open_save(save_before_files(3, finished(5), finished(4)))
  expect on_show(tab) == "Serpent 2 of 2: 5"
  tab.click("Earlier")
  expect on_show(tab) == "Serpent 1 of 2: 4"
  tab.click("Make another")
  begin_stretch(tab)
  start_over(tab)
  if each(false, true) { tab.reload() }
  tab.click("Last serpent")
  expect on_show(tab) == "Serpent 2 of 2: 5"
  tab.click("Earlier")
  expect on_show(tab) == "Serpent 1 of 2: 4"
}

// A two-slot save has left one serpent, and saves from before files have left two in each area.
fn open_old_saves() -> BrowserTab {
  tab = open_game()
  plant_old_finished(tab, save_of(0, finished(1)), is_heard: false)
  plant_old_current(tab, save_before_files(2, finished(3), finished(2)), is_heard: false)
  overwrite(tab, save_before_files(6, finished(5), finished(4)), is_heard: false)
  reload(tab)
  tab
}

test "what old saves of every form still hold is kept, in its order" {
  set_time_limit(2m)
  tab = open_old_saves()
  for place in reverse 1..=5 {
    expect on_show(tab) == "Serpent {place} of 5: {place}"
    if place > 1 { tab.click("Earlier") }
  }
}

test "whatever copy of a removed serpent turns up, it stays removed" {
  set_time_limit(2m)
  tab = open_old_saves()
  for _ in 0..5 { remove_serpent(tab) }
  match each(0..3) {
    0 => overwrite(tab, save_before_files(6, finished(5), finished(4)))
    1 => overwrite(tab, none)
    else => tab.store_file("serpents/6", json.encode(finished(5)).bytes)
  }

  expect_fresh_bench(tab)
  tab.reload()
  expect_fresh_bench(tab)
  expect tab.stored_file("serpents/6") is none
}

test "a serpent under way from before designs is Classic, and fixed as far as it has got" {
  tab = open_game()
  (wet_ms, count) = each((90_000, 8), (89_999, 12))
  overwrite(tab, save_before_designs(3, bare_record(List.filled(4, wet_ms), hard_stretches: 2)))
  tab.click("Design")
  expect board.shown(tab) == board.classic_names and board.fixed(tab) == count
  expect tab.is_disabled("Surprise me") == (count == 12)
}

test "a stretch from before designs is still begun once a sprinkle has taken it above its start" {
  tab = open_save(save_before_designs(0, bare_record([89_000, 109_000, 129_000, 149_000])))
  tab.click("Sprinkle")
  tab.reload()
  expect tab.texts(css(".time")) == ["1:44", "2:04", "2:24", "2:44"]
  expect tab.is_disabled("Sprinkle") and not tab.is_visible("Frantic")
}

test "a stretch from before the can has a full can, which doesn't start its clocks" {
  set_time_limit(2m)
  tab = open_save(save_before_designs(0, bare_record([30_000, 50_000, 70_000, 90_000])))
  tab.click("Sprinkle")
  expect tab.texts(css(".time")) == ["0:45", "1:05", "1:25", "1:45"]
  wait(5s)
  expect tab.texts(css(".time")) == ["0:45", "1:05", "1:25", "1:45"]
}
