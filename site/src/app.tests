import test_tabs { css, open_tab, wait }

with test_tabs

test "a cartload of plates is on the tarp" {
  tab = open_tab("/")
  tab.set_frame_rate(4)
  wait(2s)
  colors = List.filled_by(20, i => tab.color_at(css("#stage"), 250.0 + 50.0 * F64(i), 540.0))
  expect colors.count(color => max(color.r, max(color.g, color.b)) > 140) >= 3
}
