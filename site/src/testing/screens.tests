// Windows to open the page in, and the boxes that are measured there.
import test_tabs { BoundingBox, BrowserTab, open_blank_tab }
import ./cakes { visit_cake }

pub data Screen { width: Int, height: Int }

pub const laptop = Screen { width: 1366, height: 768 }
pub const tablet = Screen { width: 700, height: 900 }
pub const small_phone = Screen { width: 360, height: 640 }
pub const phone_on_its_side = Screen { width: 800, height: 380 }

// Each of these shows one plan, with little room to spare.
pub const phones: List<Screen> = [
  small_phone,
  phone_on_its_side,
  Screen { width: 640, height: 360 },
  Screen { width: 844, height: 390 },
]

// Phones, tablets, and laptops that are zoomed in. Several are the smallest of their layout.
pub const every_screen: List<Screen> = phones + [
  Screen { width: 360, height: 799 },
  Screen { width: 360, height: 800 },
  tablet,
  Screen { width: 900, height: 639 },
  Screen { width: 960, height: 520 },
  Screen { width: 960, height: 640 },
  Screen { width: 1024, height: 704 },
  Screen { width: 1216, height: 640 },
  laptop,
]

// Buttons are larger on a touch screen.
pub type Pointer = mouse | finger

pub fn open_in(screen: Screen, cake: Str, pointer: Pointer = :mouse) -> BrowserTab {
  tab = open_blank_tab()
  if pointer == :finger { tab.add_touch_screen() }
  resize(tab, screen)
  visit_cake(tab, cake)
  tab
}

pub fn resize(tab: BrowserTab, screen: Screen) { tab.resize(screen.width, screen.height) }

pub fn is_inside(box: BoundingBox, screen: Screen) -> Bool {
  box.x >= 0.0
    and box.y >= 0.0
    and box.x + box.width <= F64(screen.width)
    and box.y + box.height <= F64(screen.height)
}

// The box with a margin on every side. A negative one shrinks it.
pub fn grown(box: BoundingBox, margin: F64) -> BoundingBox {
  BoundingBox {
    x: box.x - margin,
    y: box.y - margin,
    width: box.width + 2.0 * margin,
    height: box.height + 2.0 * margin,
  }
}
