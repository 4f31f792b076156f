// Builds the saves that page tests start from, and reads back those that the page makes.
import json { Json }
import test_tabs { BrowserTab, open_tab }
import ./rules/design { SerpentDesign }
import ./rules/kept { Kept }
import ./rules/patch { Tile }
import ./rules/record { Record }
import ./rules/samples { finished }
import ./steps { open_game, reload }

pub const save_key = "current serpent"

pub fn save_of(serpent: Int, record: Record) -> Text {
  json.fill(`{"serpent": ?, "record": ?}`, serpent, record)
}

// The first serpent has been designed, and not yet begun.
pub fn save_of_draft(design: SerpentDesign) -> Text { json.fill(`{"draft": ?}`, design) }

// rules/kept/old_saves.stet says what these three forms hold.
pub fn save_before_numbers(record: Record) -> Text { json.fill(`{"record": ?}`, record) }

pub fn save_before_files(serpent: Int, record: Record, last_finished: Record) -> Text {
  json.fill(`{"serpent": ?, "record": ?, "earlier": ?}`, serpent, record, last_finished)
}

data OldPatch is Json { tiles: List<Tile>, wet_ms: Int }

pub fn save_before_designs(serpent: Int, record: Record) -> Text {
  patches = record.patches.map(it => OldPatch { tiles: it.tiles, wet_ms: it.wet_ms })
  json.fill(`{"serpent": ?, "record": {"pace": ?, "patches": ?}}`, serpent, record.pace, patches)
}

// Replaces the save, as another tab would. With none, it's lost.
pub fn overwrite(tab: BrowserTab, text: Str?, is_heard: Bool = true) {
  tab.store(:unsent, save_key, text, is_heard: is_heard)
}

// These fill the two slots that are now only read.
pub fn plant_old_current(tab: BrowserTab, text: Str, is_heard: Bool = true) {
  tab.store(:local, save_key, text, is_heard: is_heard)
}

pub fn plant_old_finished(tab: BrowserTab, text: Str, is_heard: Bool = true) {
  tab.store(:local, "finished serpent", text, is_heard: is_heard)
}

pub fn open_save(text: Str) -> BrowserTab {
  tab = open_tab("/")
  overwrite(tab, text, is_heard: false)
  reload(tab)
  tab
}

// Three finished serpents, with one, two and three shards, of which the last is on show.
pub fn open_three() -> BrowserTab {
  tab = open_game()
  for serpent in 0..3 { overwrite(tab, save_of(serpent, finished(serpent + 1))) }

  tab
}

pub fn saved_text(tab: BrowserTab) -> Text? { tab.stored(:unsent, save_key) }

pub fn saved_record(tab: BrowserTab) -> Record? {
  json.try_decode<Kept>(try saved_text(tab))?.record
}

// The first setter's clock.
pub fn saved_wet_ms(tab: BrowserTab) -> Int? { (try saved_record(tab)).patches[0].wet_ms }
