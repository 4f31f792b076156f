import test_tabs { css, wait }
import ./player { Player, all_bare, full_times }

with test_tabs

test "three stretches make a serpent that can be saved, and then another can be started" {
  set_time_limit(3m)
  player = Player()
  tab = player.tab
  for _ in 0..3 {
    for key in ["right", "b", "1", "3"] { tab.press(key) }
    wait(1500ms)
    player.finish_stretch()
    wait(7500ms)
  }

  expect tab.texts(css("dd"))[0] == "6" and tab.is_visible("Caught shedding its skin")
  tab.click("Save the picture")
  wait(1s)
  [picture] = tab.downloads() else panic("one picture should be saved")
  expect picture.name == "serpent.png" and picture.body[1..4] == "PNG".bytes
  expect picture.body.be32(16) == 7600 and picture.body.be32(20) == 940

  tab.click("Make another")
  expect player.covered() == all_bare and player.times() == full_times
}
