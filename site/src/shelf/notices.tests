// A page test can't have the browser refuse its database, so test/database.mjs has that notice.
import json
import test_tabs { BrowserTab, css }
import ../player { Player }
import ../rules/design { Motif }
import ../rules/record { Record }
import ../rules/samples { all_over, bare_record, finished, finished_in, hard_record }
import ../saves {
  open_three, overwrite, plant_old_current, plant_old_finished, save_before_files,
  save_before_numbers, save_of,
}
import ../steps { begin_stretch, damage_notice, full_times, on_show, open_game, play_stretches }

with test_tabs

fn with_first_tile_twice(take record: Record) -> Record {
  record.patches[0].tiles.push(copy record.patches[0].tiles[0])
  record
}

fn expect_notice_until_read(tab: BrowserTab) {
  for _ in 0..2 {
    expect tab.is_visible(damage_notice)
    tab.reload()
  }

  tab.click("OK")
  tab.reload()
  expect not tab.is_visible(damage_notice)
}

test "what can't be read back gives a fresh bench" {
  player = Player()
  damaged = each("\{", save_before_numbers(bare_record([])))
  plant_old_current(player.tab, damaged)
  plant_old_finished(player.tab, damaged)
  if each(true, false) { overwrite(player.tab, damaged) }
  player.tab.reload()
  expect player.times() == full_times
  expect player.tab.is_visible(damage_notice)
}

test "a damaged finished serpent is reported, and the others are numbered without it" {
  set_time_limit(2m)
  tab = open_three()
  tab.click("Make another")
  begin_stretch(tab, shards: 1)
  bench = tab.texts(css(".setter"))
  expect not tab.is_visible(damage_notice)
  damaged = each(json.encode(with_first_tile_twice(finished(2))), "\{")
  tab.store_file("serpents/1", damaged.bytes)
  tab.reload()
  expect tab.is_visible(damage_notice) and tab.texts(css(".setter")) == bench
  tab.click("Last serpent")
  expect on_show(tab) == "Serpent 2 of 2: 3"
  tab.click("Earlier")
  expect on_show(tab) == "Serpent 1 of 2: 1"
  expect_notice_until_read(tab)
}

test "a serpent with a motif that doesn't exist is damaged, and the others keep their designs" {
  set_time_limit(2m)
  tab = open_game()
  serpents = [Motif.ribbon, :sun, :checks].map(it => finished_in(all_over(:plum, it, :green)))
  for number, serpent in serpents { overwrite(tab, save_of(number, serpent)) }

  (before, some(after)) = json.encode(serpents[1]).cut_text(`"sun"`) else panic("it has a sun")
  tab.store_file("serpents/1", "{before}\"moon\"{after}".bytes)
  tab.reload()
  expect tab.is_visible(damage_notice)
  expect on_show(tab) == "Serpent 2 of 2: 12" and tab.texts(css("dd"))[2] == "5%"
  tab.click("Earlier")
  expect on_show(tab) == "Serpent 1 of 2: 12" and tab.texts(css("dd"))[2] == "8%"
}

test "damaged work is reported, and the finished serpents stay, with the next one after them" {
  set_time_limit(3m)
  tab = open_three()
  damaged = each(save_of(3, with_first_tile_twice(hard_record(1, 1))), "\{")
  overwrite(tab, damaged, is_heard: false)
  tab.reload()
  expect_notice_until_read(tab)
  tab.set_frame_rate(4)
  expect tab.is_visible("Stretch 1 of 3") and tab.texts(css(".time")) == full_times
  play_stretches(tab, 3)
  expect on_show(tab) == "Serpent 4 of 4: 0"
  for _ in 0..3 { tab.click("Earlier") }
  expect on_show(tab) == "Serpent 1 of 4: 1"
}

test "damage to one of an old save's two serpents is reported, and doesn't lose the other" {
  set_time_limit(2m)
  sound = json.encode(finished(4))
  damaged = each(json.encode(with_first_tile_twice(finished(4))), sound.replace("plum", "mud"))
  tab = open_game()
  if each(true, false) {
    text = save_before_files(1, finished(5), finished(4)).replace(sound, damaged)
    overwrite(tab, text, is_heard: false)
  } else {
    text = save_before_numbers(finished(4)).replace(sound, damaged)
    plant_old_finished(tab, text, is_heard: false)
    plant_old_current(tab, save_of(1, finished(5)), is_heard: false)
  }

  tab.reload()
  expect_notice_until_read(tab)
  expect on_show(tab) == "Serpent 1 of 1: 5"
}
