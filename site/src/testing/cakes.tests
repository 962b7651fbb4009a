// Goes from cake to cake, by its address or through Cakes.
import test_tabs { BrowserTab, css }
import ../bakery/menu { Dish, house_dish }
import ../bakery/orders { Order, fill }
import ./waits { wait_for_bake }

pub fn cake_with_longest_name() -> Dish { fill(Order { level: :devious, seed: 999_999 }) }

// The name of the cake that's open.
pub fn cake_name(tab: BrowserTab) -> Text { tab.texts(css(".dish strong")).join("") }

// A cake's link in Cakes.
pub fn entry_for(id: Str) -> Text { "a[href='?cake={id}']" }

pub fn visit_cake(tab: BrowserTab, id: Str) {
  tab.visit("/?cake={id}")
  wait_if_fresh(id)
}

pub fn choose_cake(tab: BrowserTab, id: Str) {
  tab.click("Cakes")
  tab.click(css(entry_for(id)))
  wait_if_fresh(id)
}

fn wait_if_fresh(id: Str) {
  if house_dish(id) is none { wait_for_bake() }
}

// Opens Cakes, reads what it says under a cake's name, and closes it again.
pub fn label_of(tab: BrowserTab, id: Str) -> Text {
  tab.click("Cakes")
  label = tab.texts(css("{entry_for(id)} small")).join("")
  tab.click("Close")
  label
}
