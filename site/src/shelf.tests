import test_tabs { wait }
import ./player { Player, all_bare, full_times, share_of_patch }

with test_tabs

test "work survives a reload, until the player starts over" {
  var player = Player()
  shard = player.smash(:green)[0]
  player.drag(shard.position, player.patch(0))
  wait(1500ms)
  player.tab.reload()
  expect player.covered() == [share_of_patch([shard]), "0%", "0%", "0%"]
  expect player.times()[0] == "1:28"
  for button in ["Pause and help", "Start over", "Start anew"] {
    player.tab.click(button)
    wait(500ms)
  }

  player.tab.reload()
  expect player.covered() == all_bare and player.times() == full_times
}

test "a reload doesn't soften hardened mortar" {
  var player = Player()
  _ = player.smash(:green)
  player.finish_stretch()
  wait(250ms)
  player.tab.reload()
  expect player.tab.is_visible("Stretch 2 of 3")
}

test "what can't be read back gives a fresh bench" {
  player = Player()
  damaged = each("\{", `{"record":{"pace":"steady","patches":[]}}`)
  for key in ["current serpent", "finished serpent"] { player.tab.store(:local, key, damaged) }
  player.tab.reload()
  expect player.times() == full_times
}
