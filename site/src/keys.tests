import test_tabs
import ./player { Player }
import ./steps { glazes_along }

with test_tabs

test "the left arrow starts from the last plate, and goes round" {
  tab = Player().tab
  expect glazes_along(tab, "left", 9) == [
    "saffron", "coral", "green", "coral", "cobalt", "saffron", "turquoise", "turquoise", "saffron",
  ]
}
