// The keyboard's shortcuts. One list feeds both the keys and "How to play".
import widgets/shortcuts { Command }
import ../rules/marks { Mark }
import ../rules/party { Party }
import ./check
import ./game
import ./hand
import ./hints
import ./kitchen
import ./save

pub type Action =
  | mark(Mark)
  | turn_to(Party)
  | hint
  | check
  | flip_slips
  | start_trial
  | keep_trial
  | take_back
  | undo
  | redo
  | call_off

pub const commands: List<Command<Action>> = [
  Command { id: :mark(:cut), label: "Cut the edge", keys: "c" },
  Command { id: :mark(:iced), label: "Ice the edge", keys: "i" },
  Command { id: :turn_to(:three), label: "Plan for three", keys: "3" },
  Command { id: :turn_to(:four), label: "Plan for four", keys: "4" },
  Command { id: :turn_to(:six), label: "Plan for six", keys: "6" },
  Command { id: :hint, label: "Hint", keys: "h" },
  Command { id: :check, label: "Check for mistakes", keys: "m" },
  Command { id: :flip_slips, label: "Turn the count of slips on or off", keys: "s" },
  Command { id: :start_trial, label: "Try", keys: "t" },
  Command { id: :keep_trial, label: "Keep", keys: "k" },
  Command { id: :take_back, label: "Take back", keys: "b" },
  Command { id: :undo, label: "Undo", keys: "mod+z" },
  Command { id: :redo, label: "Redo", keys: "mod+shift+z" },
  Command { id: :call_off, label: "Call off a drag", keys: "escape" },
]

pub fn run(action: Action) {
  if not is_available(action) { return }
  match action {
    :mark(mark) => if hand.pointed is some(spot) { hand.toggle_at(hand.pointed_party, spot, mark) }
    :turn_to(party) => {
      hand.enter(party)
      Window.focus("board-{party.name}")
    }
    :hint => hints.advance()
    :check => check.tell_mistakes()
    :flip_slips => save.set_counts_slips(not save.progress.counts_slips)
    :start_trial => if not game.attempt.is_lesson { game.start_trial() }
    :keep_trial => game.keep_trial()
    :take_back => game.take_back()
    :undo => game.step_back()
    :redo => game.step_forward()
    :call_off => hand.cancel()
  }
}

fn is_available(action: Action) -> Bool {
  // The switch is for all cakes, so it can be flipped between one and the next.
  if action == :flip_slips { return true }

  // A solved cake is out of sight, so only Undo may change it.
  not kitchen.is_baking and (game.feast is none or action == :undo)
}
