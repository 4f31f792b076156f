// Plays the page as a person would. To know where things lie on the canvas, it keeps a twin of the
// day that starts from the same seed.
import test_tabs { BrowserTab, TestColor, css, wait }
import ./geometry/vector { Vector }
import ./layout { Layout }
import ./rules/apprentice { stroke_through }
import ./rules/day { Day }
import ./rules/plate { Glaze }
import ./rules/shard { Shard }
import ./steps { let_plates_land, open_game }

pub data Player { tab: BrowserTab, layout: Layout, twin: Day }

pub fn stage() -> Text { css("#stage") }

pub fn Player.new(width: Int = 1280, height: Int = 800) -> Player {
  tab = open_game(width: width, height: height)
  let_plates_land()
  box = tab.bounding_box(stage())
  layout = Layout(Vector(box.width, box.height))
  var twin = Day(:steady, layout.tarp_size, 7)
  twin.advance(2000)
  Player { tab, layout, twin }
}

// This is quicker to draw, for a test that plays for long or has several tabs.
pub fn small_player() -> Player { Player(width: 700, height: 500) }

pub fn Player.plate(self, glaze: Glaze) -> Shard {
  @twin.tarp.shards.first_where(it => it.piece.plate.glaze == glaze and it.piece.is_whole())
    else panic("there's no such plate")
}

// These take points in the tarp's coordinates.
pub fn Player.pixel(self, point: Vector) -> Vector { (point + @layout.tarp_origin) * @layout.scale }

pub fn Player.point_at(self, point: Vector) {
  @tab.point_at(stage(), @pixel(point).x, @pixel(point).y)
}

pub fn Player.color_at(self, point: Vector) -> TestColor {
  @tab.color_at(stage(), @pixel(point).x, @pixel(point).y)
}

pub fn Player.sees_bare_tarp(self, point: Vector) -> Bool {
  color = @color_at(point)
  (color.r, color.g, color.b) is (84, 69, 60) | (88, 73, 64)
}

pub fn Player.hold(self, from: Vector, to: Vector) {
  @point_at(from)
  @tab.pointer_down()
  @point_at(to)
  wait(250ms)
}

pub fn Player.drag(self, from: Vector, to: Vector) {
  @hold(from, to)
  @tab.pointer_up()
}

pub fn Player.patch(self, setter: Int) -> Vector { @layout.station(setter) - @layout.tarp_origin }

// Breaks a plate with a stroke, and returns its shards, with the largest first.
pub fn Player.smash(edit self, glaze: Glaze) -> List<Shard> {
  stroke = stroke_through(@plate(glaze))
  @drag(stroke.from, stroke.to)
  wait(1s)
  @twin.strike(stroke)
  @twin.advance(1000)
  shards = @twin.tarp.shards.filter(it => it.piece.plate.glaze == glaze and not it.piece.is_whole())
  shards.sorted_by(shard => -shard.area())
}

pub fn Player.advice(self) -> Text { @tab.texts(css(".coach")).join("") }

pub fn Player.covered(self) -> List<Text> { @tab.texts(css(".covered")) }
pub fn Player.times(self) -> List<Text> { @tab.texts(css(".time")) }

// What a card should say once these are set. A patch is 260 by 144.
pub fn share_of_patch(shards: [Shard]) -> Text {
  "{(shards.sum(shard => shard.area()) / 374.4).to_fixed(0)}%"
}
