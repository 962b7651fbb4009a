// Whether there's room for the three plans side by side.
import ../rules/party { Party }
import ./game
import ./hand

// This is the narrow layout's query, from the list at the top of site/style.css.
const narrow = "(width < 60rem)"

pub var is_narrow = Window.matches_media(narrow)

task follow_window {
  loop {
    await Window.wait_for(["resize"])
    if Window.matches_media(narrow) != @is_narrow { switch_layout() }
  }
}

// Each layout draws its own cards, so a control in one hands the focus to its twin in the other.
fn switch_layout() {
  for party in Party.all {
    for (id, has_focus) in Window.find(".party-card.party-{party.name} [id]", "id") {
      if not has_focus { continue }
      game.turn_to(party)
      Window.focus(id)
    }
  }

  hand.move_to_new_boards()
  @is_narrow = not @is_narrow
}
