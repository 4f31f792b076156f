// Reads back the marks on the canvas that a player goes by.
import test_tabs { BrowserTab, TestColor, css, wait }
import ./crew
import ./geometry/line { Segment }
import ./geometry/pose { Pose }
import ./player { Player }
import ./rules/footprint { Footprint }
import ./rules/patch { Tile }
import ./rules/plate { Plate }
import ./rules/record { Record }
import ./rules/shard { Shard }
import ./saves { overwrite, save_of, saved_record }

with test_tabs

const white = TestColor { r: 255, g: 255, b: 255, a: 255 }
const ink = TestColor { r: 0x23, g: 0x1a, b: 0x24, a: 255 }
const gold = TestColor { r: 0xff, g: 0xd2, b: 0x4d, a: 255 }
const red = TestColor { r: 0xc2, g: 0x2a, b: 0x17, a: 255 }

// Sets a tile in Núria's patch, as another tab would.
fn set_elsewhere(edit player: Player, tile: Tile) {
  var patches = player.twin.patches()
  patches[0].set(tile)
  player.twin.catch_up(patches, is_sprinkled: false)
  overwrite(player.tab, save_of(0, Record(player.twin)))
  wait(250ms)
  player.twin.advance(250)
}

// Fills all of Núria's patch but a strip at its left end, which is too narrow for a large shard.
fn leave_a_strip(edit player: Player) {
  gap = player.twin.setters[0].gaps[0].outline
  footprint = Footprint.under(gap.clipped(gap.line_across(Vector(1.0, 0.0), 0.12)))
  set_elsewhere(edit player, Tile {
    plate: Plate { glaze: :plum, pattern: :star },
    pose: Pose {},
    footprint,
  })
}

fn on_bench(player: Player, point: Vector) -> TestColor {
  player.color_at(point + player.layout.rows[0].origin - player.layout.tarp_origin)
}

fn rim_color(player: Player, setter: Int) -> TestColor {
  on_bench(player, player.twin.setters[setter].patch.plot.rim.edges()[8].middle())
}

fn shows_ghost(player: Player, tile: Tile) -> Bool {
  tile.footprint.polygon().edges().all(edge => on_bench(player, edge.middle()) == white)
}

fn place_for(player: Player, shard: Shard, setter: Int) -> Tile {
  player.twin.setters[setter].place_for(shard) else panic("there's room")
}

fn kept_footprints(player: Player, setter: Int) -> List<Footprint> {
  record = saved_record(player.tab) else panic("the bench should be kept")
  record.patches[setter].tiles.map(tile => tile.footprint)
}

test "a held shard's ghost follows it from patch to patch, and is where it's then set" {
  var player = Player()
  shard = player.smash(:coral)[0]
  (with_nuria, with_pau) = (place_for(player, shard, 0), place_for(player, shard, 1))
  middle = with_nuria.footprint.polygon().center()
  mortar = on_bench(player, middle)

  player.hold(shard.position, player.patch(0))
  expect shows_ghost(player, with_nuria) and not shows_ghost(player, with_pau)
  expect rim_color(player, 0) == gold and rim_color(player, 1) != gold
  expect on_bench(player, middle).r > mortar.r + 30

  player.point_at(player.patch(1))
  wait(250ms)
  expect shows_ghost(player, with_pau) and not shows_ghost(player, with_nuria)
  expect rim_color(player, 1) == gold and on_bench(player, middle) == mortar

  player.tab.pointer_up()
  wait(3s)
  expect not shows_ghost(player, with_pau) and rim_color(player, 1) != gold
  expect kept_footprints(player, 1) == [with_pau.footprint]
}

test "each setter's card shows the ghost of whichever shard is chosen, where it's then set" {
  set_time_limit(2m)
  var player = Player()
  shards = player.smash(:coral)
  row = player.twin.tarp.shards.sorted_by(it => it.position.x)
  for setter in 0..4 {
    player.tab.focus(css(".setter", showing: crew.name(setter)))
    for piece in row {
      player.tab.press("right")
      expect player.advice().starts_with(crew.name(setter)) == not piece.piece.is_whole()
      if piece.id != shards[0].id { continue }
      wait(250ms)
      expect shows_ghost(player, place_for(player, piece, setter))
      if setter == 3 { break }
    }
  }

  player.tab.press("enter")
  wait(2s)
  expect kept_footprints(player, 3) == [place_for(player, shards[0], 3).footprint]
  expect rim_color(player, 3) != gold
}

test "a ghost moves if its place is taken while the shard is held" {
  var player = Player()
  shard = player.smash(:green)[0]
  first_choice = place_for(player, shard, 0)
  player.hold(shard.position, player.patch(0))
  set_elsewhere(edit player, first_choice)
  expect shows_ghost(player, place_for(player, shard, 0)) and not shows_ghost(player, first_choice)
}

test "a patch that has no room for the held shard is ringed in red" {
  var player = Player()
  leave_a_strip(edit player)
  player.hold(player.smash(:green)[0].position, player.patch(0))
  expect rim_color(player, 0) == red
  expect player.advice() == "Núria has no gap that this fits. Snap it smaller."
}

test "a card that has the focus doesn't hide the news that a shard was handed back" {
  var player = Player()
  leave_a_strip(edit player)
  shard = player.smash(:green)[0]
  player.drag(shard.position, shard.position)
  player.tab.focus(css(".setter", showing: "Pau"))
  player.tab.press("1")
  wait(1500ms)
  expect player.advice() == "Núria can’t fit that. Snap it along the chalk line."
}

fn colors_along(player: Player, path: Segment, aside: F64 = 0.0) -> List<TestColor> {
  shift = path.line().normal * aside
  List.filled_by(24, i => player.color_at(path.from.toward(path.to, F64(i) / 23.0) + shift))
}

// The chalk is white dashes on ink, and no blend of those has any color to speak of.
fn is_chalk(color: TestColor) -> Bool {
  color.g <= color.r <= color.g + 10 and (color.b - color.r).abs() <= 2
}

test "a stroke along the chalk line that's drawn on a returned shard leaves a part that fits" {
  var player = Player()
  leave_a_strip(edit player)
  tossed = player.smash(:green)[0]
  player.point_at(tossed.position)
  player.tab.press("1")
  player.point_at(Vector(0.0, -5.0))
  player.twin.toss(tossed.id, 0)
  wait(3s)
  player.twin.advance(3000)
  expect player.advice() == "Núria can’t fit that. Snap it along the chalk line."

  shard = player.twin.tarp.shard(tossed.id) else panic("it came back")
  chalk = shard.chalk else panic("it's chalked")
  mark = shard.piece.outline.chord(chalk) else panic("the line is on it")
  path = Segment { from: shard.pose().apply(mark.from), to: shard.pose().apply(mark.to) }
  colors = colors_along(player, path)
  expect colors.all(is_chalk) and colors.has(white) and colors.has(ink)
  for aside in [-5.0, 5.0] {
    expect not colors_along(player, path, aside: aside).any(is_chalk)
  }

  // A stroke has to start beside the shard, and there's a little room around each.
  overrun = path.direction() * 2.0
  player.drag(path.from - overrun, path.to)
  player.twin.snap(shard.id)
  wait(1s)
  player.twin.advance(1000)
  part = player.twin.tarp.shards.last() else panic("it's in two")
  player.drag(part.position, player.patch(0))
  wait(2s)

  // It has several edges of one length, so rounding decides which of them the setter tries.
  expect kept_footprints(player, 0)[1].polygon().area().is_near(part.area(), 5.0)
}

test "a plate's pattern goes with its shards" {
  var player = Player()
  plate = player.plate(:green)
  grid = List.filled_by(49, i => Vector(F64(i % 7 - 3), F64(i / 7 - 3)) * 12.0)
  nudges = [Vector(1.5, 1.5), Vector(-1.5, 1.5), Vector(1.5, -1.5), Vector(-1.5, -1.5)]

  // Only a point that's clear of the pattern's own edges has a color to rely on.
  painted = grid.filter_map(point => {
    color = player.color_at(plate.pose().apply(point))
    is_clear = nudges.all(nudge => player.color_at(plate.pose().apply(point + nudge)) == color)
    if is_clear { some((point, color)) } else { none }
  })

  var compared = Set<(Int, Int, Int)>()
  for shard in player.smash(:green) {
    for (point, color) in painted {
      if not shard.piece.covers(point) or shard.piece.outline.distance_to(point) < 2.5 { continue }
      expect player.color_at(shard.pose().apply(point)) == color
      compared.add((color.r, color.g, color.b))
    }
  }

  expect compared.size >= 2
}

// No mortar or scenery has a cobalt plate's main glaze.
fn shows_cobalt_near(player: Player, point: Vector) -> Bool {
  cobalt = TestColor { r: 0x1f, g: 0x4f, b: 0xc0, a: 255 }
  around = List.filled_by(9, i => point + Vector(F64(i % 3 - 1), F64(i / 3 - 1)) * 6.0)
  around.any(spot => player.color_at(spot) == cobalt)
}

// Carries a shard to a point and lets go of it. Returns whether it's still there a frame later.
fn starts_from(edit player: Player, point: Vector, let_go: fn(BrowserTab)) -> Bool {
  player.hold(player.smash(:cobalt)[0].position, point)

  // A long toss covers a shard's width in one ordinary frame. A new rate starts at the next frame.
  for (rate, time) in [(20, 250ms), (240, 50ms)] {
    player.tab.set_frame_rate(rate)
    wait(time)
  }

  let_go(player.tab)
  wait(5ms)
  shows_cobalt_near(player, point)
}

test "a shard that's dragged to a setter doesn't jump back to the tarp" {
  var player = Player()
  point = player.patch(3)
  expect not shows_cobalt_near(player, point)
  expect starts_from(edit player, point, tab => tab.pointer_up())
}

test "however and wherever a carried shard is let go, it moves on from there" {
  set_time_limit(3m)
  var player = Player()
  point = each(player.patch(0), Vector(970.0, 70.0))
  is_by_key = each(false, true)
  expect starts_from(edit player, point, tab => {
    if is_by_key { tab.press("2") } else { tab.pointer_up() }
  })
}
