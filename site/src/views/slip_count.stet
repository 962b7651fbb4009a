// The count of slips. It's in the masthead of a wide window, and under the plan in a narrow one.
import ../play/words { describe_slips }
import ../state/slips

// The outer element stays while there's no count, so that a screen reader hears the first one.
pub view SlipCount() {
  <div class="slips" aria-live="polite" aria-atomic="true">
    if slips.count is some(count) {
      <span class.any={count > 0}>{describe_slips(count)}</span>
    }
  </div>
}
