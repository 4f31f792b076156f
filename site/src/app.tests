import test_tabs { css, open_blank_tab, open_tab, wait }
import ./geometry/vector { Vector }
import ./layout { Layout }
import ./rules/samples { tiled }
import ./saves { open_save, plant_old_finished, save_of }
import ./steps {
  begin_stretch, glazes_along, let_harden, let_plates_land, on_show, open_game, play_stretches,
  reload, saved_picture,
}

with test_tabs

test "the README's example runs as it's shown" {
  set_time_limit(3m)
  tab = open_game(width: 1280, height: 800)
  begin_stretch(tab, shards: 1)
  expect tab.texts(css(".covered")) == ["7%", "0%", "0%", "0%"]
  let_harden(tab)
  wait(5500ms)
  play_stretches(tab, 2)
  expect on_show(tab) == "Serpent 1 of 1: 1"
  _ = saved_picture(tab)
  expect tab.downloads().map(it => it.name) == ["serpent.png"]
}

test "a cartload of plates is on the tarp" {
  tab = open_tab("/")
  tab.set_frame_rate(4)
  wait(2s)
  colors = List.filled_by(20, i => tab.color_at(css("#stage"), 250.0 + 50.0 * F64(i), 540.0))
  expect colors.count(color => max(color.r, max(color.g, color.b)) > 140) >= 3
}

test "a seed below zero gives the same cartload each time" {
  tab = open_game(width: 1280, height: 800, seed: "-3")
  for _ in 0..2 {
    let_plates_land()
    expect glazes_along(tab, "right", 8)
      == ["coral", "coral", "turquoise", "saffron", "saffron", "green", "turquoise", "cobalt"]
    reload(tab)
  }
}

test "a seed that isn't a number gives eight plates, and no notice" {
  tab = open_game(width: 1280, height: 800, seed: "abc")
  let_plates_land()

  // The arrow goes round, and eight glazes in a row are most unlikely to repeat by chance.
  glazes = glazes_along(tab, "right", 16)
  expect glazes[..8] == glazes[8..] and glazes[..4] != glazes[4..8]
  expect tab.count(css(".toasts [data-kind]")) == 0
}

test "each setter's card says what they want, and how long they have" {
  tab = open_tab("/")
  expect tab.texts(css(".setter b")) == ["Núria", "Pau", "Amina", "Jordi"]
  expect tab.texts(css(".wish")) == ["saffron", "coral", "saffron", "coral"]
  expect tab.texts(css(".time")) == ["1:30", "1:50", "2:10", "2:30"]
}

test "sound that's turned off stays off" {
  tab = open_tab("/")
  expect tab.attribute("Sound", "aria-pressed") == "true"
  tab.click("Sound")
  tab.reload()
  expect tab.attribute("Sound", "aria-pressed") == "false"
}

test "nothing is cut off on a phone" {
  tab = open_tab("/")
  tab.resize(390, 760)
  wait(100ms)
  expect not tab.overflows_horizontally(css("html, header, footer, .setter, .wish"))
}

test "a phone on its side shows the color that each setter wants" {
  tab = open_tab("/")
  tab.resize(844, 390)
  wait(100ms)
  expect not tab.overflows_horizontally(css(".wish"))
}

// In the second stretch, Amina asks for turquoise. A finished serpent adds a button to the header.
test "the longest words and every button fit, in any window from a small phone's up" {
  set_time_limit(3m)
  tab = open_save(save_of(1, tiled(1)))
  plant_old_finished(tab, save_of(0, tiled(3)))
  wait(3500ms)
  expect tab.texts(css(".wish"))[2] == "turquoise" and tab.is_visible("Last serpent")
  for short in [320, 360, 390, 430, 500, 600] {
    for long in [568, 650, 740, 844, 940] {
      for (width, height) in [(short, long), (long, short)] {
        tab.resize(width, height)
        wait(250ms)
        expect not tab.overflows_horizontally(css("html, header, footer, .setter, .wish"))
      }
    }
  }
}

test "the cards keep clear of the tarp, and of the mortar, in any window from a small phone's up" {
  set_time_limit(3m)
  tab = open_blank_tab()
  if each(false, true) { tab.add_touch_screen() }
  tab.visit("/")
  tab.set_frame_rate(4)
  for short in [390, 320, 500, 800] {
    for long in [844, 568, 1280] {
      for (width, height) in [(long, short), (short, long)] {
        tab.resize(width, height)
        wait(250ms)
        stage = tab.bounding_box(css("#stage"))
        layout = Layout(Vector(stage.width, stage.height))

        // The tarp's hem is 11 wide, and the bench's curve dips to 335.
        for setter, card in tab.bounding_boxes(css(".setter")) {
          expect card.y + card.height < stage.y + (layout.tarp_origin.y - 11.0) * layout.scale
          expect card.y > stage.y + (layout.row_of(setter).origin.y + 335.0) * layout.scale
        }
      }
    }
  }
}
