// Reads and writes the page's save, as another tab of today's version would. An older version's
// save is never built here, but written out in old_saves.tests.
import json
import test_tabs { BrowserTab }
import ../bakery/menu { Dish }
import ../play/attempt { Attempt }
import ../play/progress { Progress }
import ../rules/sheet { Sheet }

// These are spelled apart from the page's own, so that a change to a key fails the tests.
pub const save_key = "cake-progress"
pub const bookmark_key = "cake-last-opened"

pub fn save_text(tab: BrowserTab) -> Text { tab.stored(:local, save_key) else "" }

pub fn saved_progress(tab: BrowserTab) -> Progress {
  json.try_decode<Progress>(save_text(tab)) else panic("there should be a save")
}

// A tab that's frozen, or that's come back by Back, hasn't heard what the others saved meanwhile.
pub fn store_save_text(tab: BrowserTab, text: Str, is_heard: Bool = true) {
  tab.store(:local, save_key, text, is_heard: is_heard)
}

pub fn store_save(tab: BrowserTab, progress: Progress, is_heard: Bool = true) {
  store_save_text(tab, json.encode(progress), is_heard: is_heard)
}

// A save that has just this one cake.
pub fn save_of(dish: Dish, sheet: Sheet, is_helped: Bool) -> Progress {
  var progress = Progress {}
  progress.record(dish.id, Attempt(sheet, dish.level, is_helped))
  progress
}
