// The steps that page tests take in a tab, by its keys and buttons.
import test_tabs { BrowserTab, becomes_true, css, open_blank_tab, wait }

// A test has to run every frame that it waits through, so these tabs are small and have few.
const frame_rate = 4

pub fn open_game(
  width: Int = 700,
  height: Int = 500,
  has_touch: Bool = false,
  browser: Str = "tab",
  seed: Str = "7",
) -> BrowserTab {
  tab = open_blank_tab(browser: browser)
  if has_touch { tab.add_touch_screen() }
  tab.resize(width, height)
  tab.visit("/?seed={seed}")
  tab.set_frame_rate(frame_rate)
  tab
}

// The tab's own reload would leave it at the full frame rate.
pub fn reload(tab: BrowserTab) {
  tab.reload()
  tab.set_frame_rate(frame_rate)
}

pub fn let_plates_land() { wait(2s) }

pub fn break_a_plate(tab: BrowserTab) {
  for key in ["right", "b"] { tab.press(key) }
}

// Breaks a plate, and has each of these setters set a shard of it. They're numbered as their keys
// are.
pub fn set_shards(tab: BrowserTab, setters: [Int]) {
  break_a_plate(tab)
  for setter in setters { tab.press("{setter}") }
  wait(1500ms)
}

// Starts on a new cartload, and gives the first few setters a shard each.
pub fn begin_stretch(tab: BrowserTab, shards: Int = 0) {
  let_plates_land()
  set_shards(tab, List.filled_by(shards, i => i + 1))
}

pub fn let_harden(tab: BrowserTab) {
  for button in ["Let it harden", "Finish it"] { tab.click(button) }
}

// After each stretch, this waits while the crew admire it and walk on.
pub fn play_stretches(tab: BrowserTab, count: Int, shards: Int = 0) {
  for _ in 0..count {
    begin_stretch(tab, shards: shards)
    let_harden(tab)
    wait(5500ms)
  }
}

pub fn ask_to_start_over(tab: BrowserTab) {
  for button in ["Pause and help", "Start over"] { tab.click(button) }
}

pub fn start_over(tab: BrowserTab) {
  ask_to_start_over(tab)
  tab.click("Start anew")
}

pub fn remove_serpent(tab: BrowserTab) {
  for button in ["Remove", "Remove it"] { tab.click(button) }
}

pub fn saved_picture(tab: BrowserTab) -> List<u8> {
  count = tab.downloads().size
  tab.click("Save the picture")

  // The browser encodes it in real time, which a wait on the page's clock skips.
  expect becomes_true(30s, () => tab.downloads().size > count)
  tab.downloads()[count].body
}

// Goes along the tarp with an arrow key, and gives each piece's glaze as the advice names it.
pub fn glazes_along(tab: BrowserTab, arrow: Str, count: Int) -> List<Text> {
  List.filled_by(count, _ => {
    tab.press(arrow)
    tab.texts(css(".coach"))[0].words().list()[1]
  })
}

// Which serpent is on show, and how many shards it has.
pub fn on_show(tab: BrowserTab) -> Text {
  "{tab.texts(css(".pager span")).join("")}: {tab.texts(css("dd")).first() else "none"}"
}

pub const all_bare: List<Text> = ["0%", "0%", "0%", "0%"]
pub const full_times: List<Text> = ["1:30", "1:50", "2:10", "2:30"]
pub const damage_notice = "A saved serpent couldn’t be read."

pub fn expect_fresh_bench(tab: BrowserTab) {
  expect tab.is_visible("Stretch 1 of 3") and tab.texts(css(".time")) == full_times
  expect not tab.is_visible("Last serpent")
}
