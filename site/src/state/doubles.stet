// A click can take away a dialog or the table. The second half of a double would then land on
// whatever was behind, which the player hasn't seen yet, so it's kept from the whole page.
import browser

const screens_that_a_click_removes = "dialog, .serving"

// These leave room for a slow hand, and for a finger that doesn't land in quite the same place.
const longest_gap = 750ms
const farthest_pixels = 40.0

data FirstHalf { screen: Element, click: MouseEvent }

var first_half: FirstHalf? = none
var is_dropping = false

// The window hears an event before any element does, if it asks to capture it.
task drop_second_halves {
  window.on_pointerdown(event => begin_press(event), capture: true)
  window.on_mousedown(event => if @is_dropping { drop_event(event) }, capture: true)
  window.on_click(event => end_press(event), capture: true)
}

fn begin_press(event: MouseEvent) {
  @is_dropping = @first_half is some(first)
    and not first.screen.is_connected
    and distance(first.click, event) <= farthest_pixels
  if @is_dropping { drop_event(event) } else { @first_half = none }
}

fn end_press(click: MouseEvent) {
  // A key can click too, but that's never half of a double.
  if click.detail == 0 { return }

  if @is_dropping {
    @is_dropping = false
    drop_event(click)
  } else if click.target_element?.closest(screens_that_a_click_removes) is some(screen) {
    expect_second_half(FirstHalf { screen, click })
  }
}

action expect_second_half(first: FirstHalf) {
  restart if running

  @first_half = first
  await sleep(longest_gap)
  @first_half = none
}

fn distance(from: MouseEvent, to: MouseEvent) -> F64 {
  (to.client_x - from.client_x).hypot(to.client_y - from.client_y)
}

fn drop_event(event: Event) {
  event.stop_immediate_propagation()
  event.prevent_default()
}
