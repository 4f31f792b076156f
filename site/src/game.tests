import json
import test_tabs { BrowserTab, becomes_true, css, wait }
import ./rules/design { Motif, SerpentDesign }
import ./rules/record { PatchRecord, Record }
import ./rules/samples { all_over, bare_record, finished, finished_in, hard_record }
import ./saves {
  open_save, overwrite, plant_old_current, plant_old_finished, save_before_files,
  save_before_numbers, save_key, save_of, saved_record, saved_text,
}
import ./steps {
  ask_to_start_over, begin_stretch, damage_notice, expect_fresh_bench, full_times, let_harden,
  on_show, open_game, play_stretches, reload, remove_serpent, saved_picture, start_over,
}

with test_tabs

// Plays only the last stretch of a serpent, whose first two are bare.
fn finish(tab: BrowserTab, serpent: Int, shards: Int) {
  record = bare_record(List.filled(4, 60_000), hard_stretches: 2)
  overwrite(tab, save_of(serpent, record))
  begin_stretch(tab, shards: shards)
  let_harden(tab)
  wait(3s)
}

// Three finished serpents, with one, two and three shards, of which the last is on show.
fn open_three() -> BrowserTab {
  tab = open_game()
  for serpent in 0..3 { overwrite(tab, save_of(serpent, finished(serpent + 1))) }

  tab
}

test "three serpents are all kept, and each has its own figures and picture" {
  set_time_limit(4m)
  tab = open_game()
  finish(tab, 0, 1)
  first = saved_picture(tab)
  for serpent in 1..3 {
    tab.click("Make another")
    finish(tab, serpent, serpent + 1)
  }

  expect on_show(tab) == "Serpent 3 of 3: 3" and tab.is_disabled("Later")
  reload(tab)
  expect saved_picture(tab) != first
  for _ in 0..2 { tab.click("Earlier") }
  expect on_show(tab) == "Serpent 1 of 3: 1"
  expect tab.is_disabled("Earlier") and tab.is_enabled("Later")
  expect saved_picture(tab) == first
}

test "Last serpent opens the newest, and the mortar waits however many are visited" {
  set_time_limit(2m)
  tab = open_three()
  tab.click("Earlier")
  tab.click("Make another")
  begin_stretch(tab, shards: 1)
  bench = tab.texts(css(".setter"))
  tab.click("Last serpent")
  expect on_show(tab) == "Serpent 3 of 3: 3"
  tab.click("Earlier")
  wait(3s)
  tab.click("Back to work")
  expect tab.texts(css(".setter")) == bench
}

test "a serpent is kept as soon as its last patch hardens, and once, though two tabs are playing" {
  set_time_limit(2m)
  (first, second) = (open_game(), open_game())
  record = bare_record(List.filled(4, 5000), hard_stretches: 2)
  overwrite(first, save_of(0, record))
  for tab in [first, second] { begin_stretch(tab) }
  expect becomes_true(2s, () => first.stored_file("serpents/0") is not none)
  expect first.is_visible("Stretch 3 of 3")
  wait(3s)
  expect [first, second].map(on_show) == ["Serpent 1 of 1: 0", "Serpent 1 of 1: 0"]
}

test "both serpents of a save from before files are kept, and one that's given up isn't added to them" {
  set_time_limit(2m)
  tab = open_save(save_before_files(3, finished(5), finished(4)))
  expect on_show(tab) == "Serpent 2 of 2: 5"
  tab.click("Earlier")
  expect on_show(tab) == "Serpent 1 of 2: 4"
  tab.click("Make another")
  begin_stretch(tab)
  start_over(tab)
  if each(false, true) { tab.reload() }
  tab.click("Last serpent")
  expect on_show(tab) == "Serpent 2 of 2: 5"
  tab.click("Earlier")
  expect on_show(tab) == "Serpent 1 of 2: 4"
}

// A two-slot save has left one serpent, and saves from before files have left two in each area.
fn open_old_saves() -> BrowserTab {
  tab = open_game()
  plant_old_finished(tab, save_of(0, finished(1)), is_heard: false)
  plant_old_current(tab, save_before_files(2, finished(3), finished(2)), is_heard: false)
  overwrite(tab, save_before_files(6, finished(5), finished(4)), is_heard: false)
  reload(tab)
  tab
}

test "what old saves of every form still hold is kept, in its order" {
  set_time_limit(2m)
  tab = open_old_saves()
  for place in reverse 1..=5 {
    expect on_show(tab) == "Serpent {place} of 5: {place}"
    if place > 1 { tab.click("Earlier") }
  }
}

test "if storage is full, the page says so, drops no serpent, and keeps the new one once it can" {
  set_time_limit(3m)
  tab = open_three()
  tab.click("Make another")
  overwrite(tab, save_of(3, hard_record(2, 4)))
  wait(2s)
  tab.set_storage_full(true)
  begin_stretch(tab)
  let_harden(tab)
  wait(3s)
  expect on_show(tab) == "Serpent 4 of 4: 4"
  expect tab.is_visible("Your changes couldn't be saved on this device.")
  tab.click("Dismiss")
  tab.set_storage_full(false)
  tab.click("Make another")
  expect tab.stored_file("serpents/3") is not none
  tab.reload()
  tab.click("Last serpent")
  expect on_show(tab) == "Serpent 4 of 4: 4"
}

test "with fifty serpents kept, the save that's made every second is no larger than with none" {
  set_time_limit(3m)
  sizes = [0, 50].map(count => {
    tab = open_game(browser: "with {count}")
    for serpent in 0..count { overwrite(tab, save_of(serpent, finished(12))) }

    if count > 0 {
      expect on_show(tab) == "Serpent 50 of 50: 12"
      tab.click("Make another")
    }

    begin_stretch(tab)
    (some(text), some(record)) =
      (saved_text(tab), saved_record(tab)) else panic("the clocks have been saved")
    expect tab.stored_keys(:unsent) == [save_key]
    tab.close()

    // One is Classic and the other a surprise, and their glazes' names differ in length.
    text.size - "{count}".size - json.encode(record.design).size
  })

  expect sizes[0] == sizes[1]
}

test "pressing things at random among the finished serpents never breaks the page" {
  set_time_limit(5m)
  open_three().run_random_steps(40)
}

// The compiler keeps other modules away from these files, but not a new function of this one.
test "nothing but a removal changes or erases the file of a finished serpent" {
  set_time_limit(4m)
  tab = open_three()
  keys = ["serpents/0", "serpents/1", "serpents/2"]
  files = keys.map(key => tab.stored_file(key))
  expect files.all(it => it is not none)
  for step in [
    "Save the picture", "Earlier", "Save the picture", "Remove", "Cancel", "Later", "Make another",
    "Design", "Sun", "Use for all", "Classic", "Surprise me", "Same as last", "Done", "Frantic",
    "Sound", "play", "More plates", "Sprinkle", "Let it harden", "Finish it", "Last serpent",
    "Back to work", "Pause and help", "Start over", "Start anew",
  ] {
    match step {
      "Save the picture" => _ = saved_picture(tab)
      "play" => begin_stretch(tab, shards: 1)
      else => tab.click(step)
    }

    wait(if step == "play" { 1s } else { 250ms })
    expect keys.map(key => tab.stored_file(key)) == files
  }
}

test "Remove asks first, and leaves the other serpents and the work under way alone" {
  set_time_limit(2m)
  tab = open_three()
  tab.click("Make another")
  begin_stretch(tab, shards: 1)
  bench = tab.texts(css(".setter"))
  for button in ["Last serpent", "Earlier", "Remove", "Cancel"] { tab.click(button) }
  expect on_show(tab) == "Serpent 2 of 3: 2"
  remove_serpent(tab)
  expect on_show(tab) == "Serpent 1 of 2: 1" and tab.stored_file("serpents/1") is none
  tab.click("Later")
  expect on_show(tab) == "Serpent 2 of 2: 3"
  wait(2s)
  tab.click("Back to work")
  expect tab.texts(css(".setter")) == bench

  tab.click("Last serpent")
  for _ in 0..2 { remove_serpent(tab) }
  expect tab.texts(css(".setter")) == bench and not tab.is_visible("Last serpent")
}

test "after a removal, the view goes to the one before, or else after, or else to a fresh bench" {
  set_time_limit(2m)
  tab = open_three()
  remove_serpent(tab)
  expect on_show(tab) == "Serpent 2 of 2: 2" and tab.is_visible("Make another")
  tab.click("Earlier")
  remove_serpent(tab)
  expect on_show(tab) == "Serpent 1 of 1: 2"
  remove_serpent(tab)
  expect_fresh_bench(tab)
}

test "Make another, after the newest is removed, joins the work that another tab has begun" {
  set_time_limit(2m)
  tab = open_three()
  remove_serpent(tab)
  design = json.parse(saved_text(tab) else "").at("draft").decode<SerpentDesign>()
  overwrite(tab, save_of(3, Record { ..hard_record(1, 2), design }))
  tab.click("Make another")
  expect tab.texts(css(".covered")) == ["10%", "10%", "0%", "0%"]
}

test "a serpent that's removed in one tab isn't brought back by the other, or by a reload" {
  set_time_limit(2m)
  (first, second) = (open_game(), open_game())
  finish(first, 0, 1)
  expect [first, second].map(on_show) == ["Serpent 1 of 1: 1", "Serpent 1 of 1: 1"]
  remove_serpent(first)
  expect_fresh_bench(first)
  begin_stretch(second, shards: 1)
  for tab in [first, second] {
    tab.reload()
    expect not tab.is_visible("Last serpent") and tab.texts(css(".covered"))[0] != "0%"
  }
}

test "whatever copy of a removed serpent turns up, it stays removed" {
  set_time_limit(2m)
  tab = open_old_saves()
  for _ in 0..5 { remove_serpent(tab) }
  match each(0..3) {
    0 => overwrite(tab, save_before_files(6, finished(5), finished(4)))
    1 => overwrite(tab, none)
    else => tab.store_file("serpents/6", json.encode(finished(5)).bytes)
  }

  expect_fresh_bench(tab)
  tab.reload()
  expect_fresh_bench(tab)
  expect tab.stored_file("serpents/6") is none
}

test "the serpent that's removed is the one that was asked about, whatever another tab does" {
  set_time_limit(2m)
  first = open_three()
  second = open_game()
  for button in ["Earlier", "Remove"] { first.click(button) }
  second.click("Earlier")
  is_same = each(true, false)
  if not is_same { second.click("Earlier") }
  remove_serpent(second)
  first.click("Remove it")
  for tab in [first, second] {
    expect on_show(tab) == if is_same { "Serpent 1 of 2: 1" } else { "Serpent 1 of 1: 3" }
  }
}

test "a serpent can be removed to make room, while another can't be filed" {
  set_time_limit(2m)
  tab = open_three()
  tab.set_storage_full(true)
  overwrite(tab, save_of(3, finished(4)))
  for button in ["Dismiss", "Earlier"] { tab.click(button) }
  remove_serpent(tab)
  expect tab.stored_file("serpents/2") is none and tab.stored_file("serpents/3") is none
  tab.reload()
  expect on_show(tab) == "Serpent 3 of 3: 4"
}

fn with_first_tile_twice(take record: Record) -> Record {
  record.patches[0].tiles.push(copy record.patches[0].tiles[0])
  record
}

fn expect_notice_until_read(tab: BrowserTab) {
  for _ in 0..2 {
    expect tab.is_visible(damage_notice)
    tab.reload()
  }

  tab.click("OK")
  tab.reload()
  expect not tab.is_visible(damage_notice)
}

test "a damaged finished serpent is reported, and the others are numbered without it" {
  set_time_limit(2m)
  tab = open_three()
  tab.click("Make another")
  begin_stretch(tab, shards: 1)
  bench = tab.texts(css(".setter"))
  expect not tab.is_visible(damage_notice)
  damaged = each(json.encode(with_first_tile_twice(finished(2))), "\{")
  tab.store_file("serpents/1", damaged.bytes)
  tab.reload()
  expect tab.is_visible(damage_notice) and tab.texts(css(".setter")) == bench
  tab.click("Last serpent")
  expect on_show(tab) == "Serpent 2 of 2: 3"
  tab.click("Earlier")
  expect on_show(tab) == "Serpent 1 of 2: 1"
  expect_notice_until_read(tab)
}

test "a serpent with a motif that doesn't exist is damaged, and the others keep their designs" {
  set_time_limit(2m)
  tab = open_game()
  serpents = [Motif.ribbon, :sun, :checks].map(it => finished_in(all_over(:plum, it, :green)))
  for number, serpent in serpents { overwrite(tab, save_of(number, serpent)) }

  (before, some(after)) = json.encode(serpents[1]).cut_text(`"sun"`) else panic("it has a sun")
  tab.store_file("serpents/1", "{before}\"moon\"{after}".bytes)
  tab.reload()
  expect tab.is_visible(damage_notice)
  expect on_show(tab) == "Serpent 2 of 2: 12" and tab.texts(css("dd"))[2] == "5%"
  tab.click("Earlier")
  expect on_show(tab) == "Serpent 1 of 2: 12" and tab.texts(css("dd"))[2] == "8%"
}

test "damaged work is reported, and the finished serpents stay, with the next one after them" {
  set_time_limit(3m)
  tab = open_three()
  damaged = each(save_of(3, with_first_tile_twice(hard_record(1, 1))), "\{")
  overwrite(tab, damaged, is_heard: false)
  tab.reload()
  expect_notice_until_read(tab)
  tab.set_frame_rate(4)
  expect tab.is_visible("Stretch 1 of 3") and tab.texts(css(".time")) == full_times
  play_stretches(tab, 3)
  expect on_show(tab) == "Serpent 4 of 4: 0"
  for _ in 0..3 { tab.click("Earlier") }
  expect on_show(tab) == "Serpent 1 of 4: 1"
}

test "damage to one of an old save's two serpents is reported, and doesn't lose the other" {
  set_time_limit(2m)
  sound = json.encode(finished(4))
  damaged = each(json.encode(with_first_tile_twice(finished(4))), sound.replace("plum", "mud"))
  tab = open_game()
  if each(true, false) {
    text = save_before_files(1, finished(5), finished(4)).replace(sound, damaged)
    overwrite(tab, text, is_heard: false)
  } else {
    text = save_before_numbers(finished(4)).replace(sound, damaged)
    plant_old_finished(tab, text, is_heard: false)
    plant_old_current(tab, save_of(1, finished(5)), is_heard: false)
  }

  tab.reload()
  expect_notice_until_read(tab)
  expect on_show(tab) == "Serpent 1 of 1: 5"
}

// The second window takes up the serpent that the first has begun, and is asking about.
fn open_question() -> (BrowserTab, BrowserTab) {
  asking = open_game()
  begin_stretch(asking)
  ask_to_start_over(asking)
  (asking, open_game())
}

// The stretch, and which of its patches have a shard.
fn progress(tab: BrowserTab) -> Text {
  marks = tab.texts(css(".covered")).map(it => if it == "0%" { "-" } else { "x" })
  "{tab.texts(css(".stretch")).join("")} {marks.join("")}"
}

test "Start anew leaves alone the serpent that came after the one that it asked about" {
  set_time_limit(4m)
  (asking, other) = open_question()
  play_stretches(other, 3)
  other.click("Make another")
  play_stretches(other, 1)
  begin_stretch(other, shards: 3)
  asking.click("Start anew")
  expect asking.count(css("dialog")) == 0
  for tab in [asking, other] {
    expect progress(tab) == "Stretch 2 of 3 xxx-"
    tab.reload()
    expect progress(tab) == "Stretch 2 of 3 xxx-"
  }

  other.click("Last serpent")
  expect on_show(other) == "Serpent 1 of 1: 0"
}

test "Start anew ends a serpent that another window has added to, but not one that it has started" {
  set_time_limit(3m)
  (asking, other) = open_question()
  begin_stretch(other, shards: 1)
  asking.click("Start anew")
  for tab in [asking, other] { expect_fresh_bench(tab) }
  begin_stretch(asking)
  ask_to_start_over(asking)
  start_over(other)
  begin_stretch(other, shards: 1)
  asking.click("Start anew")
  expect [asking, other].all(tab => progress(tab) == "Stretch 1 of 3 x---")
}

// What can become of a serpent while the question about it is open.
table Fate               | is_replaced: Bool {
  gets_further           | false
  finished               | false
  saved_again_after_loss | false
  started_over           | true
  followed_unheard       | true
  removed                | true
  lost_unheard           | true
  damaged_unheard        | true
  number_comes_round     | true
}

test "whatever becomes of a serpent while the question is open, Start anew ends that one or none" {
  set_time_limit(5m)
  fate = Fate.all[each(0..Fate.all.size)]
  asking = open_game()
  if fate is :number_comes_round { overwrite(asking, `{"serpent": 1}`) }
  begin_stretch(asking)
  ask_to_start_over(asking)
  match fate {
    :gets_further => overwrite(asking, save_of(0, hard_record(2, 5)))
    :finished | :removed => overwrite(asking, save_of(0, finished(5)))
    :saved_again_after_loss | :number_comes_round => overwrite(asking, none)
    :started_over => {}
    :followed_unheard => overwrite(asking, save_of(1, hard_record(1, 0)), is_heard: false)
    :lost_unheard => overwrite(asking, none, is_heard: false)
    :damaged_unheard => overwrite(asking, "\{", is_heard: false)
  }

  // A window that was already open would save the lost serpent again.
  other = open_game()
  if fate is :removed { remove_serpent(other) }
  if fate is :number_comes_round { begin_stretch(other) }
  if fate is :started_over | :number_comes_round { start_over(other) }
  if not fate.is_replaced {
    asking.click("Start anew")
    for tab in [asking, other] {
      expect progress(tab) == "Stretch 1 of 3 ----" and tab.is_visible("Frantic")
      expect tab.is_visible("Last serpent") == (fate is :finished)
    }

    return
  }

  // In one fate, each window's crew have first to walk to the second stretch.
  walk = if fate is :followed_unheard { 3500ms } else { 0ms }
  wait(walk)
  begin_stretch(other, shards: 2)
  other.press("p")
  bench = progress(other)
  asking.click("Start anew")
  wait(walk)
  expect bench.ends_with("xx--") and asking.count(css("dialog")) == 0
  expect [asking, other].all(tab => progress(tab) == bench)
}
