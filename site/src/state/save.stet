// The save, which is one value that all tabs share. Only the player's own actions may write it, as
// the claim in app.stet has the compiler check.
import page
import storage
import ../play/attempt { Attempt }
import ../play/progress { Progress }
import ../play/rounds { begin_round_if_blank }
import ./other_tabs

live slot = storage.slot("cake-progress", Progress {}, on.outside_change: other_tabs.take_in_save())

pub live progress = @slot.value
pub live is_unreadable = @slot.is_unreadable

// An action calls `other_tabs.catch_up` instead, which reads the notes of counts too.
pub fn read_again() { @slot.read_again() }

pub fn record(id: Str, attempt: Attempt) {
  new_round = page.uuid()
  @slot.change(it => {
    begin_round_if_blank(edit it, id, new_round)
    it.record(id, attempt)
  })
}

pub fn set_counts_slips(is_on: Bool) { @slot.change(it => it.counts_slips = is_on) }
