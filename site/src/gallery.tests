import test_tabs { BrowserTab, css, open_blank_tab, wait }
import ./art/patterns { inks }
import ./geometry/pose { Pose }
import ./geometry/vector { Vector }
import ./player { Player }
import ./rules/design { Motif }
import ./rules/patch { Tile }
import ./rules/plate { Glaze }
import ./rules/record { PatchRecord, Record }
import ./rules/samples { all_over, finished, finished_in, slab, square_tile, tiled }
import ./rules/serpent { Plot, plot_count, spine }
import ./saves { open_save, open_three, overwrite, save_before_designs, save_of }
import ./steps { all_bare, full_times, let_harden, reload, saved_picture, set_shards }

with test_tabs

test "three stretches make a serpent that can be saved, and then another can be started" {
  set_time_limit(3m)
  player = Player()
  tab = player.tab
  for _ in 0..3 {
    set_shards(tab, [1, 3])
    let_harden(tab)
    wait(7500ms)
  }

  expect tab.texts(css("dd"))[0] == "6" and tab.is_visible("Caught shedding its skin")
  picture = saved_picture(tab)
  expect tab.downloads().map(it => it.name) == ["serpent.png"] and picture[1..4] == "PNG".bytes
  expect picture.be32(16) == 7600 and picture.be32(20) == 940

  tab.click("Make another")
  expect player.covered() == all_bare and player.times() == full_times
  tab.reload()
  expect player.covered() == all_bare
  tab.click("Last serpent")
  expect tab.texts(css("dd"))[0] == "6"
  tab.click("Back to work")
  expect player.times() == full_times
}

const tilt = 0.4

// Each patch of 37,440 has a square of 3,600 on its diamond, in the right color. It has another of
// 1,600 in that same color at its right end, where it's wrong.
fn sample_patch(number: Int) -> PatchRecord {
  plot = Plot(number)
  x = plot.middle.x + 109.0
  tiles = [
    Tile(slab(plot.design.motif_glaze, 60.0, 60.0), Pose { angle: tilt, shift: plot.middle }),
    square_tile(plot.design.motif_glaze, 40.0, Vector(x, spine(x))),
  ]
  PatchRecord { tiles, wet_ms: 0 }
}

fn open_sample() -> BrowserTab {
  record = Record { pace: :steady, patches: List.filled_by(plot_count, sample_patch) }
  open_save(save_of(0, record))
}

test "the figures add up what was set" {
  expect open_sample().texts(css("dd")) == ["24", "14%", "10%"]
}

test "the figure for color goes by the serpent's own design" {
  set_time_limit(2m)
  tab = open_save(save_before_designs(0, finished(12)))
  expect tab.texts(css("dd")) == ["12", "10%", "1%"]
  for i, (design, figure) in [
    (all_over(:green, :plain, :plum), "10%"),
    (all_over(:plum, :sun, :green), "10%"),
    (all_over(:green, :sun, :plum), "0%"),
    (all_over(:plum, :ribbon, :green), "8%"),
    (all_over(:plum, :checks, :green), "5%"),
  ] {
    overwrite(tab, save_of(i + 1, finished_in(design)))
    expect tab.texts(css("dd")) == ["12", "10%", figure]
  }
}

// Whether the bare mortar of the second patch is stained coral, this far along and below its spine.
fn is_coral_at(tab: BrowserTab, across: F64, drop: F64) -> Bool {
  x = Plot(1).middle.x + across
  pixel =
    Vector(x + 280.0, spine(x) + drop + 50.0) * tab.bounding_box(css("#serpent")).width / 3800.0
  color = tab.color_at(css("#serpent"), pixel.x, pixel.y)
  color.r > color.b + 25
}

test "the mortar in the picture is stained with the serpent's own motif" {
  set_time_limit(2m)
  tab = open_save(save_of(0, tiled(3)))
  spots = [(-75.0, -3.0), (40.0, 45.0), (-115.0, 12.0), (-110.0, -55.0), (110.0, -55.0)]
  for i, (motif, expected) in [
    (Motif.diamond, [true, false, false, false, false]),
    (Motif.sun, [false, true, false, false, false]),
    (Motif.ribbon, [true, false, true, false, false]),
    (Motif.checks, [true, true, false, true, false]),
    (Motif.plain, [false, false, false, false, false]),
  ] {
    record = Record { ..finished(0), design: all_over(:coral, motif, :cobalt) }
    overwrite(tab, save_of(i + 1, record))
    expect spots.map(((across, drop)) => is_coral_at(tab, across, drop)) == expected
  }
}

// The color in the picture of this point of the plate that a patch's middle tile came from.
fn paint_at(tab: BrowserTab, patch: Int, on_plate: Vector) -> Text {
  scale = tab.bounding_box(css("#serpent")).width / 3800.0
  pixel = (Plot(patch).middle + on_plate.turned(tilt) + Vector(280.0, 50.0)) * scale
  color = tab.color_at(css("#serpent"), pixel.x, pixel.y)
  "#{color.r.hex(2)}{color.g.hex(2)}{color.b.hex(2)}"
}

test "each tile is in the picture where it was set, and its pattern has turned with it" {
  tab = open_sample()

  // On a lattice plate, these are a flower's heart, one of its petals, plain glaze and a leaf.
  points = [Vector {}, Vector(5.0, 0.0), Vector(9.0, 9.0), Vector(17.2, 3.0)]
  expect points.map(it => paint_at(tab, 0, it)) == ["#c9720a", "#fdf6e3", "#f8b719", "#ffe486"]
  expect points.map(it => paint_at(tab, 1, it)) == ["#981f19", "#fdf6e3", "#e2462f", "#fba384"]
}

test "a tab that slept while the next serpent was made shows that one's picture" {
  tab = open_save(save_of(0, tiled(3, glaze: :saffron)))
  expect paint_at(tab, 0, Vector {}) == "#c9720a"
  tab.hide()
  overwrite(tab, save_of(1, tiled(3, glaze: :coral)), is_heard: false)
  tab.show()
  wait(500ms)
  expect paint_at(tab, 0, Vector {}) == "#981f19"
}

test "the picture is always of the newest serpent, which no later save under its number changes" {
  set_time_limit(2m)
  tab = open_sample()
  for turn, glaze in Glaze.all {
    overwrite(tab, save_of(1 + turn / 2, tiled(3, glaze: glaze)))
    expect paint_at(tab, 0, Vector {}) == inks(Glaze.all[turn - turn % 2]).dark
  }
}

fn scrolled(tab: BrowserTab) -> F64 { -tab.bounding_box(css("#serpent")).x }

test "the view strolls from the head until the wheel or the slider takes over" {
  tab = open_sample()
  expect scrolled(tab).is_near(0.0, 1.0)
  wait(4s)
  strolled = scrolled(tab)
  expect strolled > 200.0
  tab.scroll_by(css(".close-up"), 0.0, 300.0)
  wait(2s)
  expect scrolled(tab).is_near(strolled + 300.0, 1.0)
  tab.scroll_by(css(".close-up"), 200.0, 0.0)
  wait(1s)
  expect scrolled(tab).is_near(strolled + 500.0, 1.0)
  tab.type("Scroll along the serpent", "1")
  wait(1s)
  expect scrolled(tab).is_near(tab.bounding_box(css("#serpent")).width - 1280.0, 1.0)
}

test "the view stays at the head for a player who prefers reduced motion" {
  set_time_limit(2m)
  is_reduced = each(true, false)
  tab = open_sample()
  tab.set_reduced_motion(is_reduced)
  reload(tab)
  wait(5s)
  expect if is_reduced { scrolled(tab).is_near(0.0, 1.0) } else { scrolled(tab) > 200.0 }
}

fn turn(tab: BrowserTab, width: Int, height: Int) {
  tab.resize(width, height)
  wait(500ms)
}

// Opens the sample in a window of this size, and scrolls this share of the way along it.
fn open_sample_at(width: Int, height: Int, share: Str) -> BrowserTab {
  tab = open_sample()
  tab.resize(width, height)
  tab.reload()

  // Leaving the slider at the head wouldn't stop the stroll.
  for it in ["0.9", share] { tab.type("Scroll along the serpent", it) }
  wait(500ms)
  tab
}

// How far along the picture the middle of the view is, from 0 to 1.
fn spot(tab: BrowserTab) -> F64 {
  (frame, picture) = (tab.bounding_box(css(".close-up")), tab.bounding_box(css("#serpent")))
  (frame.x + frame.width / 2.0 - picture.x) / picture.width
}

fn expect_filled(tab: BrowserTab) {
  (frame, picture) = (tab.bounding_box(css(".close-up")), tab.bounding_box(css("#serpent")))
  expect picture.y.is_near(frame.y, 1.0) and picture.height.is_near(frame.height, 1.0)

  // The browser rounds the picture's height to 1/64 of a pixel before it's enlarged.
  slack = picture.width / frame.width * (3800.0 / 470.0) / 64.0
  expect picture.x <= frame.x + slack and picture.x + picture.width >= frame.x + frame.width - slack
}

fn expect_all_in_view(tab: BrowserTab, width: Int, height: Int) {
  for box in tab.bounding_boxes(css(".close-up, .overview, .plaque, .gallery button")) {
    expect box.x >= 0.0 and box.x + box.width <= F64(width) + 0.5
    expect box.y >= 0.0 and box.y + box.height <= F64(height) + 0.5
  }
}

test "a phone that's turned and turned back keeps the middle of the serpent, and every button" {
  tab = open_sample_at(390, 844, "0.5")
  for (width, height) in [(844, 390), (390, 844)] {
    turn(tab, width, height)
    expect_filled(tab)
    expect spot(tab).is_near(0.5, 0.001)
    expect_all_in_view(tab, width, height)
  }
}

fn window_sizes() -> List<(Int, Int)> {
  var sizes: List<(Int, Int)> = [(1280, 800), (390, 800), (1920, 1080), (768, 1024), (1024, 768)]
  for short in [320, 360, 390, 430, 500, 600] {
    for long in [568, 650, 740, 844, 940] { sizes.extend([(short, long), (long, short)]) }
  }

  sizes
}

test "after any change of size, the picture fills the view, as near as it can to the same spot" {
  set_time_limit(3m)
  tab = open_sample_at(390, 844, each("0", "0.3", "1"))
  start = spot(tab)
  for (width, height) in window_sizes() {
    turn(tab, width, height)
    expect_filled(tab)
    margin =
      tab.bounding_box(css(".close-up")).width / 2.0 / tab.bounding_box(css("#serpent")).width
    expect spot(tab).is_near(start.clamp(margin, 1.0 - margin), 0.001)
  }
}

test "the picture and every button are in view, in any window from a small phone's up" {
  set_time_limit(3m)

  // A touch screen has larger buttons.
  tab = open_blank_tab()
  if each(false, true) { tab.add_touch_screen() }
  tab.visit("/")
  overwrite(tab, save_of(0, tiled(3)))
  tab.set_frame_rate(4)
  for (width, height) in window_sizes() {
    turn(tab, width, height)
    expect_all_in_view(tab, width, height)
    expect tab.bounding_box(css(".close-up")).height >= F64(height) / 3.0
  }
}

test "dragging the picture along doesn't count as zooming it" {
  tab = open_sample_at(390, 844, "0.3")
  tab.point_at(css(".close-up"), 300.0, 200.0)
  tab.pointer_down()
  tab.point_at(css(".close-up"), 100.0, 230.0)
  wait(500ms)
  tab.pointer_up()
  wait(1s)
  start = spot(tab)
  turn(tab, 844, 390)
  expect_filled(tab)
  expect start > 0.35 and spot(tab).is_near(start, 0.001)
}

test "a change of size leaves alone a picture that the player has zoomed" {
  tab = open_sample_at(1280, 800, "0.3")
  tab.click(each("Zoom in", "Zoom out"))
  wait(500ms)
  (start, width) = (spot(tab), tab.bounding_box(css("#serpent")).width)
  turn(tab, 1280, 600)
  expect spot(tab).is_near(start, 0.001)
  expect tab.bounding_box(css("#serpent")).width.is_near(width, 1.0)
}

test "pressing things at random among the finished serpents never breaks the page" {
  set_time_limit(5m)
  open_three().run_random_steps(40)
}
