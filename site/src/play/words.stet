// The sentences that the page says about a plan.
import ../rules/cake { Portion }

pub fn describe_portion(portion: Portion) -> Text {
  "{portion.squares.with_noun("square", "squares")} and {portion.cherries.with_noun("cherry", "cherries")}"
}
