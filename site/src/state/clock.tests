import test_tabs { wait }
import ../player { Player }
import ../steps { all_bare, break_a_plate }

with test_tabs

test "pausing stops the clock, and drops what was being carried" {
  var player = Player()
  player.hold(player.smash(:green)[0].position, player.patch(0))
  player.tab.press("p")
  before = player.times()
  player.tab.pointer_up()
  wait(2s)
  expect player.times() == before
  player.tab.click("Carry on")
  wait(2s)
  expect player.times() != before and player.covered() == all_bare
}

test "the mortar waits while the tab is hidden" {
  player = Player()
  break_a_plate(player.tab)
  wait(1s)
  expect player.times() == ["1:29", "1:49", "2:09", "2:29"]
  player.tab.hide()
  wait(1m)
  player.tab.show()
  wait(500ms)
  expect player.times() == ["1:29", "1:49", "2:09", "2:29"]
  wait(1s)
  expect player.times() == ["1:28", "1:48", "2:08", "2:28"]
}
