import test_tabs { css, wait }
import ../player { Player }
import ../steps { all_bare, break_a_plate }

with test_tabs

test "letting a stretch harden asks first, and leads on to fresh mortar" {
  var player = Player()
  shard = player.smash(:green)[0]
  player.drag(shard.position, player.patch(0))
  player.tab.click("Let it harden")
  wait(2s)
  player.tab.press("escape")
  wait(1250ms)
  expect player.times()[0] == "1:28"
  steps.let_harden(player.tab)
  wait(1s)
  share = shard.area() / (4.0 * 374.4)
  expect player.advice() == "This stretch has hardened, {share.to_fixed(0)}% covered."
  wait(5s)
  expect player.tab.is_visible("Stretch 2 of 3") and player.covered() == all_bare
}

test "Cancel, after Start over, goes back to the help, and then to the work as it was" {
  player = Player()
  tab = player.tab
  break_a_plate(tab)

  // The shards slide apart, and that decides which is nearest, and so is chosen next.
  wait(250ms)
  for key in ["1", "2", "3"] { tab.press(key) }
  wait(1500ms)
  expect player.covered() == ["7%", "4%", "3%", "0%"]
  tab.press("p")
  cards = tab.texts(css(".setter"))
  for button in ["Start over", "Cancel"] {
    tab.click(button)
    wait(2s)
  }

  expect tab.is_visible("The mortar can wait") and tab.texts(css(".setter")) == cards
  expect player.times() == ["1:29", "1:49", "2:09", "2:29"]
  tab.click("Carry on")
  wait(2s)
  expect player.times() == ["1:27", "1:47", "2:07", "2:27"]
  expect player.covered() == ["7%", "4%", "3%", "0%"]
}
