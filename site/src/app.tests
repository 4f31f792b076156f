import test_tabs { css, open_tab, wait }

with test_tabs

test "a cartload of plates is on the tarp" {
  tab = open_tab("/")
  tab.set_frame_rate(4)
  wait(2s)
  colors = List.filled_by(20, i => tab.color_at(css("#stage"), 250.0 + 50.0 * F64(i), 540.0))
  expect colors.count(color => max(color.r, max(color.g, color.b)) > 140) >= 3
}

test "each setter's card says what they want, and how long they have" {
  tab = open_tab("/")
  expect tab.texts(css(".setter b")) == ["Núria", "Pau", "Amina", "Jordi"]
  expect tab.texts(css(".wish")) == ["saffron", "coral", "saffron", "coral"]
  expect tab.texts(css(".time")) == ["1:30", "1:50", "2:10", "2:30"]
}

test "sound that's turned off stays off" {
  tab = open_tab("/")
  expect tab.attribute("Sound", "aria-pressed") == "true"
  tab.click("Sound")
  tab.reload()
  expect tab.attribute("Sound", "aria-pressed") == "false"
}

test "nothing is cut off on a phone" {
  tab = open_tab("/")
  tab.resize(390, 760)
  wait(100ms)
  expect not tab.overflows_horizontally(css("html, header, footer, .setter, .wish"))
}

test "a phone on its side shows the color that each setter wants" {
  tab = open_tab("/")
  tab.resize(844, 390)
  wait(100ms)
  expect not tab.overflows_horizontally(css(".wish"))
}
