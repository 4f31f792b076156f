import json
import test_tabs { BrowserTab, becomes_true, css, wait }
import ../rules/samples { bare_record, finished, hard_record, tiled }
import ../saves { open_save, open_three, overwrite, save_key, save_of, saved_record, saved_text }
import ../steps {
  begin_stretch, break_a_plate, expect_fresh_bench, let_harden, on_show, open_game, reload,
  remove_serpent, saved_picture,
}

with test_tabs

// Plays only the last stretch of a serpent, whose first two are bare.
fn finish(tab: BrowserTab, serpent: Int, shards: Int) {
  record = bare_record(List.filled(4, 60_000), hard_stretches: 2)
  overwrite(tab, save_of(serpent, record))
  begin_stretch(tab, shards: shards)
  let_harden(tab)
  wait(3s)
}

test "three serpents are all kept, and each has its own figures and picture" {
  set_time_limit(4m)
  tab = open_game()
  finish(tab, 0, 1)
  first = saved_picture(tab)
  for serpent in 1..3 {
    tab.click("Make another")
    finish(tab, serpent, serpent + 1)
  }

  expect on_show(tab) == "Serpent 3 of 3: 3" and tab.is_disabled("Later")
  reload(tab)
  expect saved_picture(tab) != first
  for _ in 0..2 { tab.click("Earlier") }
  expect on_show(tab) == "Serpent 1 of 3: 1"
  expect tab.is_disabled("Earlier") and tab.is_enabled("Later")
  expect saved_picture(tab) == first
}

test "a serpent is kept as soon as its last patch hardens, and once, though two tabs are playing" {
  set_time_limit(2m)
  (first, second) = (open_game(), open_game())
  record = bare_record(List.filled(4, 5000), hard_stretches: 2)
  overwrite(first, save_of(0, record))
  for tab in [first, second] { begin_stretch(tab) }
  expect becomes_true(2s, () => first.stored_file("serpents/0") is not none)
  expect first.is_visible("Stretch 3 of 3")
  wait(3s)
  expect [first, second].map(on_show) == ["Serpent 1 of 1: 0", "Serpent 1 of 1: 0"]
}

test "if storage is full, the page says so, drops no serpent, and keeps the new one once it can" {
  set_time_limit(3m)
  tab = open_three()
  tab.click("Make another")
  overwrite(tab, save_of(3, hard_record(2, 4)))
  wait(2s)
  tab.set_storage_full(true)
  begin_stretch(tab)
  let_harden(tab)
  wait(3s)
  expect on_show(tab) == "Serpent 4 of 4: 4"
  expect tab.is_visible("Your changes couldn't be saved on this device.")
  tab.click("Dismiss")
  tab.set_storage_full(false)
  tab.click("Make another")
  expect tab.stored_file("serpents/3") is not none
  tab.reload()
  tab.click("Last serpent")
  expect on_show(tab) == "Serpent 4 of 4: 4"
}

// Storage is full from one step of finishing a serpent and starting the next, until a later step.
fn finish_while_full(from: Int, until: Int) -> BrowserTab {
  tab = open_save(save_of(0, tiled(2)))
  wait(3500ms)
  for step in 0..=3 {
    tab.set_storage_full(from <= step < until)
    match step {
      1 => let_harden(tab)
      2 => tab.click("Make another")
      else => {
        wait(1500ms)
        break_a_plate(tab)
      }
    }

    wait(if step == 1 { 3s } else { 1500ms })
  }

  tab.reload()
  tab
}

test "a serpent that was finished while storage was full isn't lost when the next is started" {
  set_time_limit(3m)
  expect finish_while_full(1, each(2, 3)).is_visible("Last serpent")
}

test "with fifty serpents kept, the save that's made every second is no larger than with none" {
  set_time_limit(3m)
  sizes = [0, 50].map(count => {
    tab = open_game(browser: "with {count}")
    for serpent in 0..count { overwrite(tab, save_of(serpent, finished(12))) }

    if count > 0 {
      expect on_show(tab) == "Serpent 50 of 50: 12"
      tab.click("Make another")
    }

    begin_stretch(tab)
    (some(text), some(record)) =
      (saved_text(tab), saved_record(tab)) else panic("the clocks have been saved")
    expect tab.stored_keys(:unsent) == [save_key]
    tab.close()

    // One is Classic and the other a surprise, and their glazes' names differ in length.
    text.size - "{count}".size - json.encode(record.design).size
  })

  expect sizes[0] == sizes[1]
}

// The compiler keeps other modules away from these files, but not a new function of this one.
test "nothing but a removal changes or erases the file of a finished serpent" {
  set_time_limit(4m)
  tab = open_three()
  keys = ["serpents/0", "serpents/1", "serpents/2"]
  contents = keys.map(key => tab.stored_file(key))
  expect contents.all(it => it is not none)
  for step in [
    "Save the picture", "Earlier", "Save the picture", "Remove", "Cancel", "Later", "Make another",
    "Design", "Sun", "Use for all", "Classic", "Surprise me", "Same as last", "Done", "Frantic",
    "Sound", "play", "More plates", "Sprinkle", "Let it harden", "Finish it", "Last serpent",
    "Back to work", "Pause and help", "Start over", "Start anew",
  ] {
    match step {
      "Save the picture" => _ = saved_picture(tab)
      "play" => begin_stretch(tab, shards: 1)
      else => tab.click(step)
    }

    wait(if step == "play" { 1s } else { 250ms })
    expect keys.map(key => tab.stored_file(key)) == contents
  }
}

test "Remove asks first, and leaves the other serpents and the work under way alone" {
  set_time_limit(2m)
  tab = open_three()
  tab.click("Make another")
  begin_stretch(tab, shards: 1)
  bench = tab.texts(css(".setter"))
  for button in ["Last serpent", "Earlier", "Remove", "Cancel"] { tab.click(button) }
  expect on_show(tab) == "Serpent 2 of 3: 2"
  remove_serpent(tab)
  expect on_show(tab) == "Serpent 1 of 2: 1" and tab.stored_file("serpents/1") is none
  tab.click("Later")
  expect on_show(tab) == "Serpent 2 of 2: 3"
  wait(2s)
  tab.click("Back to work")
  expect tab.texts(css(".setter")) == bench

  tab.click("Last serpent")
  for _ in 0..2 { remove_serpent(tab) }
  expect tab.texts(css(".setter")) == bench and not tab.is_visible("Last serpent")
}

test "a serpent that's removed in one tab isn't brought back by the other, or by a reload" {
  set_time_limit(2m)
  (first, second) = (open_game(), open_game())
  finish(first, 0, 1)
  expect [first, second].map(on_show) == ["Serpent 1 of 1: 1", "Serpent 1 of 1: 1"]
  remove_serpent(first)
  expect_fresh_bench(first)
  begin_stretch(second, shards: 1)
  for tab in [first, second] {
    tab.reload()
    expect not tab.is_visible("Last serpent") and tab.texts(css(".covered"))[0] != "0%"
  }
}

test "the serpent that's removed is the one that was asked about, whatever another tab does" {
  set_time_limit(2m)
  first = open_three()
  second = open_game()
  for button in ["Earlier", "Remove"] { first.click(button) }
  second.click("Earlier")
  is_same = each(true, false)
  if not is_same { second.click("Earlier") }
  remove_serpent(second)
  first.click("Remove it")
  for tab in [first, second] {
    expect on_show(tab) == if is_same { "Serpent 1 of 2: 1" } else { "Serpent 1 of 1: 3" }
  }
}

test "a serpent can be removed to make room, while another can't be filed" {
  set_time_limit(2m)
  tab = open_three()
  tab.set_storage_full(true)
  overwrite(tab, save_of(3, finished(4)))
  for button in ["Dismiss", "Earlier"] { tab.click(button) }
  remove_serpent(tab)
  expect tab.stored_file("serpents/2") is none and tab.stored_file("serpents/3") is none
  tab.reload()
  expect on_show(tab) == "Serpent 3 of 3: 4"
}
