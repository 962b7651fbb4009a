// The cake that was opened last. It's kept apart from the save, since opening one isn't a move.
import json { Json }
import storage
import ./game
import ./save

// An older version of the page keeps its own in the save, and `older_id` is what that was then.
data Bookmark { id: Text = "", older_id: Text = "" }

Bookmark is Json

live saved = storage.slot("cake-last-opened", Bookmark {})

// It's empty if the game is starting afresh.
pub live id = if save.is_unreadable or save.progress.last_opened != @saved.value.older_id {
  save.progress.last_opened
} else {
  @saved.value.id
}

pub fn move_to_open_cake() {
  @saved.set(Bookmark { id: game.dish.id, older_id: save.progress.last_opened })
}
