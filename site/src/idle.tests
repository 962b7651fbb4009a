// A tab that the player isn't using. Real tabs run side by side, so what it writes can land well
// after it read the save. To choose that moment, it has a browser of its own here.
import test_tabs { BrowserTab, open_blank_tab, open_tab }
import ./play/progress { Progress }
import ./testing/old_saves
import ./testing/player { is_switched_on, own_cuts, press_all, slips, spoken }
import ./testing/saves { save_text, saved_progress, store_save, store_save_text }
import ./testing/tray { line_a }

with test_tabs

// `heard` is what was in its storage before it wrote anything more.
type IdleTab { tab: BrowserTab, heard: Map<Text, Text> = Map() }

fn storage_of(tab: BrowserTab) -> Map<Text, Text> {
  Map.of(tab.stored_keys(:local), key => (copy key, tab.stored(:local, key) else ""))
}

fn open_idle_tab(player: BrowserTab, id: Str) -> IdleTab {
  var idle = IdleTab { tab: open_blank_tab(browser: "idle") }
  idle.hear(player)
  idle.tab.visit("/?cake={id}")
  idle
}

fn IdleTab.hear(edit self, player: BrowserTab) {
  for key, text in storage_of(player) {
    if @heard.get(key) == text { continue }
    @heard[key] = copy text
    @tab.store(:local, key, text)
  }
}

fn IdleTab.land_writes(edit self, player: BrowserTab) {
  for key, text in storage_of(@tab) {
    if @heard.get(key) == text { continue }
    @heard[key] = copy text
    player.store(:local, key, text)
  }
}

test "a cut or a flip stays when another tab is slow to show its count" {
  tab = open_tab("/?cake=wedding")
  press_all(tab, "3 right right right right right c")
  tab.visit("/?cake=tray")
  var idle = open_idle_tab(tab, "wedding")
  idle.land_writes(tab)
  press_all(tab, "3 right s")
  idle.hear(tab)
  expect slips(idle.tab) != ""

  key = each("c", "s")
  tab.press(key)
  idle.land_writes(tab)
  if key == "c" {
    expect own_cuts(tab, "three") == line_a and slips(tab) == "1 slip"
    tab.click("Undo")
    expect tab.is_disabled("Undo")
  } else {
    expect not is_switched_on(tab)
  }
}

test "a mark stays when another tab is slow to open" {
  tab = open_tab("/?cake=tray")
  press_all(tab, "3 right c")
  var idle = open_idle_tab(tab, "wedding")
  tab.press("i")
  idle.land_writes(tab)
  expect spoken(tab).join("").ends_with("iced.") and tab.is_enabled("Undo")
}

type Step =
  | press(Key)
  | clear
  | choose(Cake)
  | idle_opens(Cake)
  | idle_hides
  | idle_shows
  | idle_hears
  | idle_writes_land

type Steps = List<Step> where it.size <= 12
type Cake = cupcake | tray

table Key | keys: Str {
  cut     | "3 right c"
  ice     | "4 down i"
  flip    | "s"
  trial   | "t"
  hint    | "h"
  undo    | "ctrl+z"
}

test "whatever an idle tab does, and however late, the player's work stays as it is" (
  steps: Steps,
) {
  set_time_limit(2m)
  tab = open_tab("/?cake=cupcake")
  press_all(tab, "3 right c")
  var idle = open_idle_tab(tab, "cupcake")
  tab.visit("/?cake=tray")
  for step in steps + [Step.idle_hears, :press(:cut), :idle_writes_land] {
    match step {
      :press(key) => press_all(tab, key.keys)
      :clear => if tab.is_enabled("Clear") { tab.click("Clear") }
      :choose(cake) => tab.visit("/?cake={cake.name}")
      :idle_opens(cake) => idle.tab.visit("/?cake={cake.name}")
      :idle_hides => idle.tab.hide()
      :idle_shows => idle.tab.show()
      :idle_hears => idle.hear(tab)
      :idle_writes_land => {
        (shown, save) = (tab.screen(), save_text(tab))
        idle.land_writes(tab)
        expect tab.screen() == shown and save_text(tab) == save
      }
    }
  }
}

// The Cupcake has a cut in a window alongside, which shows its count for a moment.
test "a count that another window showed is help until Clear, however late its note lands" {
  set_time_limit(2m)
  (events, is_helped) = each(
    ("note", true),
    ("move note", true),
    ("note older", true),
    ("note clear undo", true),
    ("note clear", false),
    ("clear note", false),
    ("clear move note", false),
    ("note damage move", false),
  )
  tab = open_tab("/?cake=cupcake")
  press_all(tab, "3 right c")
  var idle = open_idle_tab(tab, "cupcake")
  tab.visit("/?cake=loaf")
  for _ in 0..2 {
    tab.press("s")
    idle.hear(tab)
  }

  tab.visit("/?cake=cupcake")
  for event in events.split(' ') {
    match event {
      "note" => idle.land_writes(tab)
      "clear" => tab.click("Clear")
      "undo" => tab.click("Undo")
      "move" => press_all(tab, "4 right c")
      "older" => store_save_text(tab, old_saves.cupcake_before_rounds)
      else => {
        store_save_text(tab, "damaged")
        tab.reload()
      }
    }
  }

  tab.reload()
  tab.click("Try")
  expect saved_progress(tab).helped.get("cupcake") == is_helped
}

type Glance = hide | show | reload | flip | flip_while_frozen
type Glances = List<Glance> where it.size <= 8

test "a cake is helped exactly when its tab has been in view with the switch on" (
  glances: Glances,
) {
  expect_help_when_seen(glances)
}

test "a tab that was frozen goes by the switch as it is now, when it comes into view" {
  expect_help_when_seen([:flip_while_frozen])
}

test "a tab that was frozen with the switch on shows no count if it's off by now" {
  expect_help_when_seen([:flip, :flip_while_frozen])
}

// The tab is hidden at first, and is shown at the end.
fn expect_help_when_seen(glances: [Glance]) {
  tab = open_tab("/?cake=cupcake")
  press_all(tab, "3 right c")
  tab.hide()
  var is_in_view = false, is_on = false, has_seen_count = false
  for glance in glances.list() + [Glance.show] {
    match glance {
      :hide => {
        tab.hide()
        is_in_view = false
      }
      :show => {
        tab.show()
        is_in_view = true
      }
      :reload => tab.reload()
      :flip | :flip_while_frozen => {
        is_on = not is_on
        save = Progress { ..saved_progress(tab), counts_slips: is_on }
        store_save(tab, save, is_heard: is_in_view or glance == :flip)
      }
    }

    if is_in_view and is_on { has_seen_count = true }
    if is_in_view { expect (slips(tab) != "") == is_on }
  }

  tab.click("Try")
  expect saved_progress(tab).helped.get("cupcake") == has_seen_count
}
