// Notes that a cake's count of slips has been on show. A window that nobody is playing in can show
// one, so these are kept apart from the save. Each cake has its own key, since one flip of the
// switch has every window write at once.

// This tab's own notes, which still count if the browser can't store them.
var own_notes = Map<Text, Text>()

fn key_for(id: Str) -> Text { "cake-counted/{id}" }

pub fn note(id: Str, round: Str) {
  @own_notes[id] = round
  _ = Storage.set(:local, key_for(id), round)
}

pub fn rounds_noted(id: Str) -> List<Text> {
  [copy @own_notes.get(id), Storage.get(:local, key_for(id))].filter_map(round => round)
}
