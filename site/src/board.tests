import test_tabs { BrowserTab, css, wait }
import ./player { share_of_patch, small_player }
import ./rules/samples { all_over, finished, finished_in, tiled }
import ./saves { overwrite, save_of, save_of_draft, saved_record }
import ./steps {
  break_a_plate, full_times, glazes_along, let_harden, let_plates_land, open_game, play_stretches,
  reload, remove_serpent, saved_picture, start_over,
}

with test_tabs

pub const classic_names: List<Text> = [
  "saffron Diamond on green", "coral Diamond on turquoise", "saffron Diamond on cobalt",
  "coral Diamond on turquoise", "plum Diamond on green", "cobalt Diamond on saffron",
  "turquoise Diamond on coral", "cobalt Diamond on saffron", "green Diamond on coral",
  "saffron Diamond on plum", "coral Diamond on cobalt", "saffron Diamond on plum",
]

// Patches are numbered from 1 here, as they are on the board.
fn patch_tab(number: Int) -> Text { css("[role=tab]:nth-child({number})") }

fn labels(tab: BrowserTab) -> List<Text> { tab.texts(css("[role=tab] .sr-only")) }

// What the open board shows for each patch.
pub fn shown(tab: BrowserTab) -> List<Text> {
  labels(tab).map(label => (label.cut_text(": ").1 else "").replace(", fixed", ""))
}

pub fn fixed(tab: BrowserTab) -> Int {
  count = labels(tab).count(it => it.ends_with(", fixed"))
  expect labels(tab)[..count].all(it => it.ends_with(", fixed"))
  expect tab.count(css("[role=tab] span > svg")) == count
  count
}

fn status(tab: BrowserTab) -> Text { tab.texts(css(".board [role=status]")).join("") }

fn motif_glaze(name: Str) -> Text { css("fieldset:nth-of-type(2) button", text: name) }
fn ground_glaze(name: Str) -> Text { css("fieldset:nth-of-type(3) button", text: name) }

fn make_plain(tab: BrowserTab, number: Int, glaze: Str) {
  for target in [patch_tab(number), "Plain", ground_glaze(glaze)] { tab.click(target) }
}

fn press_by_keys(tab: BrowserTab, target: Str) {
  for _ in 0..40 {
    if tab.is_focused(target) { break }
    tab.press("tab")
  }

  tab.press("enter")
}

type Way = mouse | keys | touch_upright | touch_sideways

test "a patch is redrawn by mouse, keys or touch, and that's kept before any break" {
  set_time_limit(3m)
  way = Way.all[each(0..4)]
  tab = match way {
    :mouse | :keys => open_game()
    :touch_upright => open_game(width: 390, height: 844, has_touch: true)
    :touch_sideways => open_game(width: 844, height: 390, has_touch: true)
  }

  for step, target in ["Design", "Sun", motif_glaze("green")] {
    match way {
      :mouse => tab.click(target)
      :keys => press_by_keys(tab, target)
      else => tab.tap(target)
    }

    if step == 0 {
      expect status(tab) == "Patch 1: saffron Diamond on green" and tab.is_disabled("Same as last")
    }
  }

  expect status(tab) == "Patch 1: green Sun on saffron"
  expect tab.texts(css(".board [aria-pressed=true]")) == ["Sun", "green", "saffron"]
  reload(tab)
  expect tab.texts(css(".time")) == full_times and tab.texts(css(".wish"))[0] == "green"
  tab.click("Design")
  expect shown(tab) == ["green Sun on saffron"] + classic_names[1..] and fixed(tab) == 0
}

test "the arrows choose a patch, Escape closes the board, and no key plays the game meanwhile" {
  tab = open_game()
  let_plates_land()
  tab.press("right")
  tab.click("Design")
  press_by_keys(tab, patch_tab(1))
  for key in ["right", "right", "b"] { tab.press(key) }
  expect status(tab) == "Patch 3: saffron Diamond on cobalt" and fixed(tab) == 0
  tab.press("escape")
  expect not tab.is_visible("Done") and tab.is_focused("Design")
}

test "the board draws each patch in its own glazes" {
  tab = open_game()
  tab.click("Design")
  for target in [patch_tab(7), "Checks", motif_glaze("plum")] { tab.click(target) }
  fills = [1, 2].map(
    it => tab.attribute(css("[role=tab]:nth-child(7) .sketch > path:nth-of-type({it})"), "fill")
  )
  expect fills == ["#e2462f", "#87399f"]
}

test "the setters and the advice go by a ribbon" {
  set_time_limit(2m)
  tab = open_game(width: 1280, height: 800)
  for target in ["Design", "Ribbon", motif_glaze("coral"), ground_glaze("cobalt")] {
    tab.click(target)
  }

  for target in [patch_tab(2), ground_glaze("green"), "Done"] { tab.click(target) }
  let_plates_land()
  for glaze in ["green", "coral", "cobalt"] {
    // Five breaks leave a chip of well under a quarter of a patch's height across.
    for _ in 0..40 {
      if tab.texts(css(".coach"))[0].starts_with("A {glaze} plate") { break }
      tab.press("right")
    }

    for _ in 0..5 { tab.press("b") }
    tab.focus(css(".setter", showing: "Núria"))
    if glaze == "green" {
      expect tab.texts(css(".coach")) == ["Núria has room for it, but on the wrong color."]
    } else {
      expect tab.texts(css(".coach")) == ["Núria has just the place for it."]
      tab.press("1")
      wait(1500ms)
    }

    tab.focus("Sound")
  }

  tiles = (saved_record(tab) else panic("the shards have been saved")).patches[0].tiles
  shapes = tiles.map(tile => tile.footprint.polygon())
  expect tiles.map(tile => tile.plate.glaze) == [Glaze.coral, :cobalt]
  expect shapes.all(shape => shape.diameter().length() < 36.0)
  expect shapes.map(it => (it.center().y - spine(it.center().x)).abs() < 24.0) == [true, false]
}

test "a break in one tab fixes its stretch in another, whose later changes leave the tarp alone" {
  set_time_limit(3m)
  first = open_game()
  var second = small_player()
  for target in ["Design", patch_tab(2)] { first.click(target) }
  shard = second.smash(:green)[0]
  expect fixed(first) == 4 and status(first) == "Patch 2: coral Diamond on turquoise, fixed"
  expect ["Sun", motif_glaze("plum"), ground_glaze("plum")].all(it => first.is_disabled(it))

  make_plain(first, 5, "cobalt")
  second.drag(shard.position, second.patch(0))
  wait(1500ms)
  expect second.covered()[0] == share_of_patch([shard])
  second.tab.click("Design")
  expected = classic_names[..4] + ["Plain cobalt"] + classic_names[5..]
  for tab in [second.tab, first] {
    expect shown(tab) == expected
    reload(tab)
    tab.click("Design")
    expect shown(tab) == expected and fixed(tab) == 4
  }
}

test "a change to a stretch that another tab has begun is refused, even if this one hasn't heard" {
  tab = open_game()
  tab.click("Design")
  overwrite(tab, save_of(0, tiled(1)), is_heard: false)
  tab.click("Sun")
  expect shown(tab) == classic_names and fixed(tab) == 4
}

test "a tab that hasn't heard of a change doesn't begin the stretch in the old design" {
  tab = open_game()
  overwrite(tab, save_of_draft(all_over(:green, :plain, :plum)), is_heard: false)
  let_plates_land()
  break_a_plate(tab)
  expect tab.texts(css(".wish")) == List.filled(4, "plum")
  tab.click("Design")
  expect shown(tab) == List.filled(12, "Plain plum") and fixed(tab) == 0
}

test "a stretch keeps its design if another tab's change of the same moment overwrites its break" {
  tab = open_game()
  let_plates_land()
  break_a_plate(tab)
  overwrite(tab, save_of_draft(all_over(:green, :plain, :plum)))
  expect tab.texts(css(".wish")) == ["saffron", "coral", "saffron", "coral"]
  tab.click("Design")
  expect shown(tab) == classic_names[..4] + List.filled(8, "Plain plum") and fixed(tab) == 4
}

test "the serpent can be designed and played when nothing more can be saved" {
  tab = open_game()
  tab.set_storage_full(true)
  tab.click("Design")
  make_plain(tab, 1, "plum")
  tab.click("Done")
  expect tab.is_visible("Your changes couldn't be saved on this device.")
  tab.click("Dismiss")
  let_plates_land()
  break_a_plate(tab)
  tab.click("Design")
  expect shown(tab)[0] == "Plain plum" and fixed(tab) == 4
}

test "a patch that's used for all gets its own cartload, and outlasts a change of pace" {
  set_time_limit(2m)
  tab = open_game()
  tab.click("Design")
  make_plain(tab, 1, "plum")
  for button in ["Use for all", "Done"] { tab.click(button) }
  for times in [full_times, ["0:40", "0:50", "1:00", "1:10"]] {
    let_plates_land()
    expect tab.texts(css(".wish")) == List.filled(4, "plum") and tab.texts(css(".time")) == times
    expect glazes_along(tab, "right", 12) == List.filled(12, "plum")
    tab.click("Frantic")
  }
}

fn expect_unlike_neighbors(names: [Text]) {
  words = names.map(name => name.words().list())
  grounds = words.map(it => it[it.size - 1])
  motifs = words.map(it => it[if it[0] == "Plain" { 0 } else { 1 }])
  for i in 1..names.size {
    expect grounds[i] != grounds[i - 1] and motifs[i] != motifs[i - 1]
  }
}

test "a surprise leaves the work at hand alone, and is the next stretch's until its first break" {
  set_time_limit(3m)
  var player = small_player()
  tab = player.tab
  shards = player.smash(:green)
  player.drag(shards[0].position, player.patch(0))
  wait(2s)
  spots = List.filled_by(12, i => player.twin.tarp.shards[i].position)
  (cards, tarp) = (tab.texts(css(".setter")), spots.map(it => player.sees_bare_tarp(it)))
  tab.click("Design")
  wait(10s)
  tab.click("Surprise me")
  design = shown(tab)
  expect fixed(tab) == 4 and design[..4] == classic_names[..4]
  expect_unlike_neighbors(design[3..])
  tab.click("Done")
  expect tab.texts(css(".setter")) == cards
  wait(250ms)
  expect spots.map(it => player.sees_bare_tarp(it)) == tarp and tarp.has(false)

  let_harden(tab)
  wait(6s)
  wishes = tab.texts(css(".wish"))
  expect wishes != ["plum", "cobalt", "turquoise", "cobalt"]
  for setter, wish in wishes { expect design[4 + setter].contains(wish) }
  tab.click("Design")
  expect shown(tab) == design and fixed(tab) == 4
  for button in ["Classic", "Done"] { tab.click(button) }
  expect tab.texts(css(".wish")) == ["plum", "cobalt", "turquoise", "cobalt"]
  let_plates_land()
  break_a_plate(tab)
  for button in ["Design", "Surprise me"] { tab.click(button) }
  expect fixed(tab) == 8 and shown(tab)[..8] == classic_names[..8]
}

test "the next serpent is a surprise, Start over keeps a design, and the last stays as it was" {
  set_time_limit(4m)
  tab = open_game()
  tab.click("Design")
  make_plain(tab, 1, "plum")
  for button in ["Use for all", "Done"] { tab.click(button) }
  play_stretches(tab, 3, shards: 1)
  (figures, picture) = (tab.texts(css("dd")), saved_picture(tab))
  expect figures[0] == "3" and figures[2] == figures[1] and figures[2] != "0%"
  for button in ["Make another", "Design"] { tab.click(button) }
  first_surprise = shown(tab)
  expect_unlike_neighbors(first_surprise)
  second = open_game()
  reload(tab)
  for it in [second, tab] {
    it.click("Design")
    expect shown(it) == first_surprise
  }

  second.close()
  tab.click("Same as last")
  expect shown(tab) == List.filled(12, "Plain plum")
  tab.click("Surprise me")
  surprise = shown(tab)
  expect surprise != first_surprise
  tab.click("Done")
  let_plates_land()
  break_a_plate(tab)
  start_over(tab)
  tab.click("Design")
  expect shown(tab) == surprise and fixed(tab) == 0
  for button in ["Done", "Last serpent"] { tab.click(button) }
  expect tab.texts(css("dd")) == figures and saved_picture(tab) == picture
}

test "Same as last goes by the newest serpent that hasn't been removed" {
  set_time_limit(2m)
  tab = open_game()
  for number, glaze in [Glaze.plum, Glaze.coral] {
    serpent = finished_in(all_over(:green, :plain, glaze))
    overwrite(tab, save_of(number, serpent))
  }

  for button in ["Make another", "Design", "Same as last"] { tab.click(button) }
  expect shown(tab) == List.filled(12, "Plain coral")
  for button in ["Done", "Last serpent"] { tab.click(button) }
  remove_serpent(tab)
  for button in ["Back to work", "Design", "Same as last"] { tab.click(button) }
  expect shown(tab) == List.filled(12, "Plain plum")
}

test "the serpent after one that's removed at once is a surprise too, and the same after a reload" {
  tab = open_game()
  overwrite(tab, save_of(0, finished(1)))
  remove_serpent(tab)
  tab.click("Design")
  design = shown(tab)
  expect_unlike_neighbors(design)
  reload(tab)
  tab.click("Design")
  expect shown(tab) == design and tab.is_disabled("Same as last")
}

test "all of the board is in view, in any window from a small phone's up" {
  set_time_limit(3m)
  tab = open_game(has_touch: each(false, true))
  for target in ["Design", motif_glaze("turquoise")] { tab.click(target) }
  for (short, long) in [
    (320, 568), (360, 650), (360, 740), (390, 844), (500, 940), (600, 650), (768, 1024),
  ] {
    for (width, height) in [(short, long), (long, short)] {
      tab.resize(width, height)
      board = tab.bounding_box(css(".board"))
      expect board.y >= 0.0 and board.y + board.height <= F64(height)
      expect not tab.overflows_horizontally(css("html, .board, .choices, .choices button"))
      for box in tab.bounding_boxes(css(".board button")) {
        expect box.y >= board.y and box.y + box.height <= board.y + board.height
        expect box.width >= 28.0 and box.height >= 28.0
      }
    }
  }
}

test "pressing things at random on the board never breaks the page" {
  set_time_limit(5m)
  tab = open_game()
  tab.click("Design")
  tab.run_random_steps(40)
}
