import test_tabs { BrowserTab, css, open_tab }
import ./player { icing, own_cuts }

with test_tabs

fn marks_on_show(tab: BrowserTab) -> List<Text> {
  ["three", "four", "six"].map(party => own_cuts(tab, party) + icing(tab, party))
}

test "whatever a tab does after missing a save, it shows what's saved, and no mark is lost" {
  set_time_limit(3m)
  tab = open_tab("/?cake=tray")

  // This leaves a step to undo, a step to redo and a hint to follow.
  for key in "4 right right right h h h h ctrl+z h".split(' ') { tab.press(key) }
  marks = "|".pad_end(114, fill: '.')
  tab.store(:local, "cake-progress", `{"marks":{"tray":"` + marks + `"}}`, is_heard: false)
  match each("c", "enter", "ctrl+z", "ctrl+shift+z", "h", "t", "k", "b", "m", "s", "clear") {
    "clear" => for button in ["Clear", "Undo"] { tab.click(button) }
    key => tab.press(key)
  }

  expect own_cuts(tab, "three").contains("M100 0v100")
  shown = marks_on_show(tab)
  tab.reload()
  expect marks_on_show(tab) == shown
}

test "when nothing more can be saved, marks last for as long as the page does" {
  tab = open_tab("/?cake=tray")
  tab.set_storage_full(true)
  for key in "3 right c right right c ctrl+z ctrl+shift+z".split(' ') { tab.press(key) }
  expect own_cuts(tab, "three") == "M100 0v100M200 0v100"
  tab.click("Cakes")
  tab.click(css("a[href$=forest]"))
  tab.back()
  expect own_cuts(tab, "three") == "M100 0v100M200 0v100"
}
