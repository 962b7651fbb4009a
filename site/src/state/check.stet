// Check, which says once how many firm marks are wrong.
import ../play/words { describe_check }
import ./game
import ./hints
import ./other_tabs
import ./remarks

pub fn tell_mistakes() {
  other_tabs.catch_up()
  if not game.can_check { return }
  game.accept_help()
  hints.put_away()
  remarks.tell(describe_check(game.mistakes, game.sheet.has_trial()))
}
