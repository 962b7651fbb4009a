// "Your fresh cakes", in Cakes.
import test_tabs { BrowserTab, css, open_blank_tab, open_tab }
import ./play/progress { Progress }
import ./testing/cakes { cake_name, choose_cake, visit_cake }
import ./testing/old_saves
import ./testing/player { has_trial, own_cuts, pencil_cuts, press_all, solve_by_hints }
import ./testing/saves { save_text, store_save, store_save_text }
import ./testing/screens { is_inside, resize, small_phone }
import ./testing/waits { wait_for_bake, wait_for_double_to_lapse, wait_for_other_tabs }

with test_tabs

// Cuts the next edge without a number on the way down and across, on the plan for three.
fn cut_a_plain_edge(tab: BrowserTab) {
  tab.press("3")
  for _ in 0..20 {
    if tab.has_text(css("#cursor-words"), "no number, open") { return tab.press("c") }
    press_all(tab, "right")
    if tab.has_text(css("#cursor-words"), "no number, open") { return tab.press("c") }
    press_all(tab, "down")
  }

  panic("the cursor should have come to an open edge")
}

fn entries(tab: BrowserTab) -> List<Text> {
  labels = tab.texts(css(".fresh-cakes small"))
  names = tab.texts(css(".fresh-cakes strong"))
  List.filled_by(names.size, at => "{names[at]}, {labels[at]}")
}

// Opens Cakes, reads the list, and closes it again.
fn listed(tab: BrowserTab) -> List<Text> {
  tab.click("Cakes")
  found = entries(tab)
  expect tab.is_visible("Your fresh cakes") == not found.is_empty()
  tab.click("Close")
  found
}

const seven = "Fresh Bake 7, Gentle · Started"
const twelve = "Fresh Bake 12, Tricky · Started"

test "a fresh cake is listed for as long as it has marks, and opens with them" {
  set_time_limit(2m)
  tab = open_blank_tab()
  visit_cake(tab, "gentle-7")
  expect listed(tab) == []
  cut_a_plain_edge(tab)
  cut = own_cuts(tab, "three")
  expect cut != ""
  choose_cake(tab, "cupcake")
  expect listed(tab) == [seven]
  tab.reload()
  expect listed(tab) == [seven]

  choose_cake(tab, "gentle-7")
  expect cake_name(tab) == "Fresh Bake 7" and own_cuts(tab, "three") == cut
  tab.click("Clear")
  expect listed(tab) == []
  tab.click("Undo")
  expect listed(tab) == [seven]
}

test "the cake whose marks changed last comes first, and a served one comes after and stays" {
  set_time_limit(3m)
  tab = open_blank_tab()
  for id in ["gentle-7", "tricky-12"] {
    visit_cake(tab, id)
    cut_a_plain_edge(tab)
  }

  expect listed(tab) == [twelve, seven]
  choose_cake(tab, "gentle-7")
  expect listed(tab) == [twelve, seven]
  cut_a_plain_edge(tab)
  expect listed(tab) == [seven, twelve]
  visit_cake(tab, "gentle-007")
  cut_a_plain_edge(tab)
  expect own_cuts(tab, "three").bytes.count(letter => letter == 'M') == 3
  tab.click("Cakes")
  expect entries(tab) == [seven, twelve]
  expect tab.texts(css("a[aria-current] strong")) == ["Fresh Bake 7"]
  tab.click("Close")

  solve_by_hints(tab)
  tab.click("Cakes")
  expect entries(tab) == [twelve, "Fresh Bake 7, Gentle · Served"]
  expect tab.is_visible("0 of 12 served")
  tab.click("Close")
  tab.press("ctrl+z")
  tab.click("Clear")
  expect listed(tab) == [twelve, "Fresh Bake 7, Gentle · Served"]
}

test "pencil marks start a cake, in every tab, until they're taken back" {
  set_time_limit(2m)
  first = open_blank_tab()
  visit_cake(first, "gentle-7")
  first.click("Try")
  expect listed(first) == []
  cut_a_plain_edge(first)
  cut = pencil_cuts(first, "three")
  choose_cake(first, "cupcake")
  expect not has_trial(first) and listed(first) == [seven]

  second = open_tab("/?cake=gentle-7")
  wait_for_bake()
  expect has_trial(second) and cut != "" and pencil_cuts(second, "three") == cut
  second.click("Take back")
  expect listed(first) == [] and listed(second) == []
}

test "Try and Keep don't move a cake in the list, and nor does undoing them" {
  set_time_limit(2m)
  tab = open_blank_tab()
  for id in ["gentle-7", "tricky-12"] {
    visit_cake(tab, id)
    tab.click("Try")
    cut_a_plain_edge(tab)
  }

  choose_cake(tab, "gentle-7")
  for button in ["Keep", "Try", "Take back", "Undo", "Undo", "Undo"] {
    tab.click(button)
    expect listed(tab) == [twelve, seven]
  }
}

test "an entry has the level that was ordered, even if the cake came out easier" {
  tab = open_blank_tab()
  store_save(tab, Progress { served: ["devious-9013"] })
  tab.visit("/")
  expect listed(tab) == ["Fresh Bake 9013, Devious · Served"]
}

test "200 cakes from before the list are all listed, and don't get in the way on a phone" {
  set_time_limit(3m)
  tab = open_blank_tab()
  resize(tab, small_phone)
  store_save_text(tab, old_saves.many_cakes_before_the_list())
  visit_cake(tab, "devious-50")
  expect tab.is_enabled("Clear")
  tab.click("Cakes")
  expect entries(tab) == List.filled_by(200, at => "Fresh Bake {at + 1}, Devious · Started")
  for part in ["html", "dialog", ".fresh-cakes"] {
    expect not tab.overflows_horizontally(css(part))
  }

  // The open cake is far down the list, and yet it's in view along with the buttons.
  expect tab.is_focused(css("a[aria-current]"))
  for box in tab.bounding_boxes(css("a[aria-current], .fresh button")) {
    expect is_inside(box, small_phone)
  }

  tab.click("Close")
  wait_for_double_to_lapse()
  cut_a_plain_edge(tab)
  expect listed(tab)[..2] == ["Fresh Bake 50, Devious · Started", "Fresh Bake 1, Devious · Started"]
}

test "two tabs that mark different fresh cakes both list both" {
  set_time_limit(2m)
  (first, second) = (open_tab("/?cake=gentle-7"), open_tab("/?cake=tricky-12"))
  wait_for_bake()
  for tab in [first, second] { cut_a_plain_edge(tab) }
  wait_for_other_tabs()
  expect listed(first) == [twelve, seven] and listed(second) == [twelve, seven]
}

test "a tab that missed another's save lists its cake, and opens it with its marks" {
  set_time_limit(2m)
  tab = open_tab("/?cake=gentle-7")
  wait_for_bake()
  cut_a_plain_edge(tab)
  (cut, save) = (own_cuts(tab, "three"), save_text(tab))

  frozen = open_tab("/?cake=tray", browser: "another")
  store_save_text(frozen, save, is_heard: false)
  expect listed(frozen) == [seven]
  choose_cake(frozen, "gentle-7")
  expect own_cuts(frozen, "three") == cut
}
