import test_tabs { BrowserTab, css, open_blank_tab, open_tab }
import ./testing/cakes { cake_name, choose_cake }
import ./testing/old_saves
import ./testing/player { icing, own_cuts, pencil_cuts, press_all, slips }
import ./testing/saves {
  bookmark_key, save_of, save_text, saved_progress, store_save, store_save_text,
}
import ./testing/tray { a, tea_tray, tray_with }

with test_tabs

fn marks_on_show(tab: BrowserTab) -> List<Text> {
  ["three", "four", "six"].map(party => own_cuts(tab, party) + icing(tab, party))
}

test "whatever a tab does after missing a save, it shows what's saved, and no mark is lost" {
  set_time_limit(3m)
  tab = open_tab("/?cake=tray")

  // This leaves a step to undo, a step to redo and a hint to follow.
  press_all(tab, "4 right right right h h h h ctrl+z h")
  store_save(tab, save_of(tea_tray, tray_with([(:three, a)]), is_helped: true), is_heard: false)
  match each("c", "enter", "ctrl+z", "ctrl+shift+z", "h", "t", "k", "b", "m", "s", "clear") {
    "clear" => for button in ["Clear", "Undo"] { tab.click(button) }
    key => tab.press(key)
  }

  expect own_cuts(tab, "three").contains("M100 0v100")
  shown = marks_on_show(tab)
  tab.reload()
  expect marks_on_show(tab) == shown
}

test "when nothing more can be saved, marks last for as long as the page does" {
  tab = open_tab("/?cake=tray")
  tab.set_storage_full(true)
  press_all(tab, "3 right c right right c ctrl+z ctrl+shift+z")
  expect own_cuts(tab, "three") == "M100 0v100M200 0v100"
  choose_cake(tab, "forest")
  tab.back()
  expect own_cuts(tab, "three") == "M100 0v100M200 0v100"
}

// Other versions of the page read all of this, after a rollback or in a tab that was left open.
test "the save, the bookmark and a count's note have the keys and the form that they always had" {
  tab = open_tab("/?cake=cupcake")
  press_all(tab, "3 right c s t 6 i")
  round = saved_progress(tab).rounds.get("cupcake") else panic("it should have a round")
  wanted = `{"last_opened":"","marks":{"cupcake":"|.=REST"},"served":[],"changed":["cupcake"],`
    + `"trials":{"cupcake":"|..REST"},"helped":{"cupcake":true},"served_unaided":[],`
    + `"counts_slips":true,"rounds":{"cupcake":"ROUND"}}`
  other_edges = "...".repeat(15)
  expect save_text(tab) == wanted.replace("REST", other_edges).replace("ROUND", round)
  expect tab.stored(:local, bookmark_key) == `{"id":"cupcake","older_id":""}`
  expect tab.stored(:local, "cake-counted/cupcake") == round
  expect tab.stored_keys(:local).size == 3
}

test "a save from before rounds opens with its cake, marks, trial, help, servings and switch" {
  tab = open_blank_tab()
  (is_helped, is_on) = each((false, false), (true, false), (true, true))
  store_save_text(tab, old_saves.trial_before_rounds(is_helped, is_on))
  tab.visit("/")
  expect own_cuts(tab, "three") == "M100 0v100" and pencil_cuts(tab, "three") == "M200 0v100"
  expect slips(tab) == if is_on { "1 slip" } else { "" }
  tab.click("Keep")
  expect saved_progress(tab).helped.get("tray") == is_helped
  tab.click("Cakes")
  expect tab.texts(css(".dishes small"))[..3]
    == ["Lesson · Served", "Gentle · Served unaided", "Gentle · Started"]
}

test "a save that can't be read starts the game afresh, at the lesson" {
  tab = open_tab("/?cake=tray")
  press_all(tab, "3 right c")
  store_save_text(tab, "damaged")
  tab.visit("/")
  expect cake_name(tab) == "Little Loaf"
  tab.visit("/?cake=tray")
  expect tab.is_disabled("Clear")
  press_all(tab, "4 right c")
  tab.visit("/")
  expect own_cuts(tab, "three") == "" and own_cuts(tab, "four") == "M100 0v100"
}

test "when nothing more can be saved, a count is help for as long as the page lasts" {
  tab = open_tab("/?cake=tray")
  press_all(tab, "3 right c")
  tab.set_storage_full(true)
  press_all(tab, "s s")
  choose_cake(tab, "forest")
  tab.back()
  tab.set_storage_full(false)
  tab.press("t")
  expect saved_progress(tab).helped.get("tray") == true
}
