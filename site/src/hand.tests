import test_tabs { TestColor, css, wait }
import ./player { Player, share_of_patch, stage }
import ./steps { all_bare, full_times }

with test_tabs

test "a stroke breaks a plate, and a shard that's dragged to a setter is set in their mortar" {
  var player = Player()
  shard = player.smash(:coral)[0]
  tile = player.twin.setters[1].place_for(shard) else panic("there's room")

  // This plate's main glaze is one that no mortar has.
  spots = tile.footprint.polygon().corners.map(corner => {
    on_bench = corner.toward(tile.footprint.polygon().center(), 0.6)
    on_bench + player.layout.rows[0].origin - player.layout.tarp_origin
  })

  glaze = TestColor { r: 0xe2, g: 0x46, b: 0x2f, a: 255 }
  expect not spots.any(spot => player.color_at(spot) == glaze)
  player.drag(shard.position, player.patch(1))
  wait(2s)
  expect spots.any(spot => player.color_at(spot) == glaze)
  expect player.covered() == ["0%", share_of_patch([shard]), "0%", "0%"]
  expect player.sees_bare_tarp(shard.position)
}

test "a stroke over bare tarp breaks nothing, and doesn't start the clock" {
  player = Player()
  player.drag(Vector(0.0, -5.0), Vector(900.0, -5.0))
  wait(2s)
  expect player.times() == full_times
}

test "a shard that's let go over the tarp is only moved" {
  var player = Player()
  shard = player.smash(:coral)[0]
  clearing = Vector(970.0, 70.0)
  expect player.sees_bare_tarp(clearing)
  player.drag(shard.position, clearing)
  wait(2s)
  expect player.sees_bare_tarp(shard.position) and not player.sees_bare_tarp(clearing)
  expect player.covered() == all_bare
}

test "a shard that's flicked from the tarp flies to the setter that it's heading for" {
  var player = Player()
  shard = player.smash(:coral)[0]
  player.point_at(shard.position)
  player.tab.pointer_down()
  for step in 1..=3 {
    wait(10ms)
    player.point_at(shard.position + (player.patch(3) - shard.position).unit() * 15.0 * F64(step))
  }

  player.tab.pointer_up()
  wait(2s)
  expect player.covered() == ["0%", "0%", "0%", share_of_patch([shard])]
}

test "a plate breaks at the second tap" {
  player = Player()
  middle = player.plate(:green).position
  player.drag(middle, middle)
  wait(2s)
  expect player.times() == full_times
  player.drag(middle, middle)
  wait(2500ms)
  expect player.times() == ["1:28", "1:48", "2:08", "2:28"]
}

test "a tapped shard goes to the card that's clicked next, and only once" {
  var player = Player()
  shard = player.smash(:saffron)[0]
  player.tab.click(css(".setter", showing: "Pau"))
  player.drag(shard.position, shard.position)
  for name in ["Amina", "Amina", "Jordi"] { player.tab.click(css(".setter", showing: name)) }
  wait(3s)
  expect player.covered() == ["0%", "0%", share_of_patch([shard]), "0%"]
}

test "on a phone, an interrupted drag leaves the shard, and a second finger is ignored" {
  var player = Player(width: 390, height: 800)
  shard = player.smash(:green)[0]
  (tab, from, to) = (player.tab, player.pixel(shard.position), player.pixel(player.patch(0)))
  tab.finger_down(stage(), from.x, from.y)
  tab.finger_move(stage(), to.x, to.y)
  tab.cancel_touch()
  wait(2s)
  expect player.covered() == all_bare and not player.sees_bare_tarp(shard.position)

  tab.finger_down(stage(), from.x, from.y)
  tab.finger_down(stage(), 300.0, 380.0, finger: 2)
  tab.finger_move(stage(), to.x, to.y)
  tab.finger_move(stage(), 310.0, 390.0, finger: 2)
  tab.finger_up(finger: 2)
  tab.finger_up()
  wait(2s)
  expect player.covered() == [share_of_patch([shard]), "0%", "0%", "0%"]
}
