import json
import test_tabs { css, wait }
import ../rules/design { SerpentDesign }
import ../rules/record { Record }
import ../rules/samples { hard_record }
import ../saves { open_three, overwrite, save_of, saved_text }
import ../steps { begin_stretch, expect_fresh_bench, on_show, remove_serpent }

with test_tabs

test "Last serpent opens the newest, and the mortar waits however many are visited" {
  set_time_limit(2m)
  tab = open_three()
  tab.click("Earlier")
  tab.click("Make another")
  begin_stretch(tab, shards: 1)
  bench = tab.texts(css(".setter"))
  tab.click("Last serpent")
  expect on_show(tab) == "Serpent 3 of 3: 3"
  tab.click("Earlier")
  wait(3s)
  tab.click("Back to work")
  expect tab.texts(css(".setter")) == bench
}

test "after a removal, the view goes to the one before, or else after, or else to a fresh bench" {
  set_time_limit(2m)
  tab = open_three()
  remove_serpent(tab)
  expect on_show(tab) == "Serpent 2 of 2: 2" and tab.is_visible("Make another")
  tab.click("Earlier")
  remove_serpent(tab)
  expect on_show(tab) == "Serpent 1 of 1: 2"
  remove_serpent(tab)
  expect_fresh_bench(tab)
}

test "Make another, after the newest is removed, joins the work that another tab has begun" {
  set_time_limit(2m)
  tab = open_three()
  remove_serpent(tab)
  design = json.parse(saved_text(tab) else "").at("draft").decode<SerpentDesign>()
  overwrite(tab, save_of(3, Record { ..hard_record(1, 2), design }))
  tab.click("Make another")
  expect tab.texts(css(".covered")) == ["10%", "10%", "0%", "0%"]
}
