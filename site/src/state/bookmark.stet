// The cake that was opened last. It's kept apart from the save, since opening one isn't a move.
import json { Json }
import storage
import ./game
import ./save

// A version from before rounds has no bookmark, and puts the cake that it opens in the save's
// `last_opened`. So there are two records, and neither has a time. To tell which is newer, the
// bookmark has `older_id`, a copy of `last_opened` as it was when the bookmark was moved.
data Bookmark { id: Text = "", older_id: Text = "" }

Bookmark is Json

live slot = storage.slot("cake-last-opened", Bookmark {})

live has_older_version_opened_one_since = save.progress.last_opened != @slot.value.older_id

// It's empty if the game is starting afresh.
pub live id: Text = if save.is_unreadable {
  ""
} else if @has_older_version_opened_one_since {
  save.progress.last_opened
} else {
  @slot.value.id
}

pub fn move_to_open_cake() {
  @slot.set(Bookmark { id: game.dish.id, older_id: save.progress.last_opened })
}
