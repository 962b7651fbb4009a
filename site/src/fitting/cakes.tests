// Cakes opens with all that a player needs from it in view.
import test_tabs { BrowserTab, css }
import ../bakery/menu { menu }
import ../play/progress { Progress }
import ../testing/cakes { visit_cake }
import ../testing/saves { store_save }
import ../testing/screens {
  Pointer, Screen, every_screen, is_inside, open_in, phones, resize, small_phone,
}

with test_tabs

// Each is whole, and inside the dialog, and neither of the dialog's ends covers the open cake.
fn expect_cakes_in_view(tab: BrowserTab, screen: Screen, is_listed: Bool) {
  dialog = tab.bounding_box(css("dialog"))
  parts = tab.bounding_boxes(css("dialog button, a[aria-current]"))
  expect tab.count(css("dialog button")) == 4 and tab.count(css(".fresh button")) == 3
  expect tab.count(css("a[aria-current]")) == Int(is_listed) and is_inside(dialog, screen)
  expect parts.filter(box => box.y < dialog.y or box.y + box.height > dialog.y + dialog.height)
    == []
  if not is_listed { return }
  entry = tab.bounding_box(css("a[aria-current]"))
  expect not tab.bounding_boxes(css("dialog header, .fresh")).any(end => end.overlaps(entry))
}

const house_ids = menu.map(dish => dish.id)
const one_of_each = house_ids + [Text("gentle-7")]
const far_apart: List<Text> = ["loaf", "bundt", "wedding", "gentle-1", "gentle-30"]

const a_few_served = Progress { served: ["gentle-1", "gentle-2", "gentle-3", "gentle-7"] }
const many_ids = house_ids + List.filled_by(30, at => "gentle-{at + 1}")

// "Served unaided" is the longest label.
const many_served = Progress { served: many_ids, served_unaided: many_ids }

test "Cakes opens with Close, whichever cake is open and the bake buttons in view" {
  set_time_limit(5m)
  (save, ids, windows, pointer) = each(
    (Progress {}, one_of_each, phones, Pointer.finger),
    (a_few_served, one_of_each, phones, Pointer.finger),
    (many_served, far_apart, every_screen, Pointer.finger),
    (many_served, far_apart, every_screen, Pointer.mouse),
  )
  tab = open_in(small_phone, "loaf", pointer)
  store_save(tab, save)
  for id in ids {
    visit_cake(tab, id)
    for screen in windows {
      resize(tab, screen)
      tab.click("Cakes")
      expect_cakes_in_view(tab, screen, house_ids.has(id) or save.served.has(id))
      tab.press("escape")
    }
  }
}
