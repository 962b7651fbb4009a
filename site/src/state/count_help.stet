// How a count of slips becomes help. A window that nobody is playing in can show a count, so this
// mustn't write the save, as Hint and Check do. Instead:
//
// 1. As the count comes on show, `note_open_cake` marks the cake as helped in this tab, and stores
//    a note that names the cake's round.
// 2. Whenever a tab opens the cake or catches up, `take_in_notes` marks it as helped there too, if
//    the note is of the round that it's in now. Clear ends a round, so it forgets this help.
// 3. The cake's next change saves the help along with its marks.
import ../play/rounds { round_of, was_counted }
import ./game
import ./save

// This tab's own notes, which still count if the browser can't store them.
var own_notes = Map<Text, Text>()

pub fn note_open_cake() {
  write_note(game.dish.id, round_of(save.progress, game.dish.id))
  game.accept_help_unsaved()
}

pub fn take_in_notes() {
  id = game.dish.id
  if was_counted(save.progress, id, rounds_noted(id)) { game.accept_help_unsaved() }
}

// Each cake has its own key, since one flip of the switch has every window write at once.
fn key_for(id: Str) -> Text { "cake-counted/{id}" }

// It's public only so that the claim in app.stet can name it.
pub fn write_note(id: Str, round: Str) {
  @own_notes[id] = round
  _ = Storage.set(:local, key_for(id), round)
}

fn rounds_noted(id: Str) -> List<Text> {
  [copy @own_notes.get(id), Storage.get(:local, key_for(id))].filter_map(round => round)
}
