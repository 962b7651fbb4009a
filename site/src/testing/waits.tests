// What the page's tests wait for. A second is long enough for each.
import test_tabs { wait }

pub fn wait_for_bake() { wait(1s) }

// A solved cake's plans stay in view for 0.9 s before the table is laid.
pub fn wait_for_table() { wait(1s) }

// For 0.75 s after a click closes a dialog, a press near it is dropped as half of a double.
pub fn wait_for_double_to_lapse() { wait(1s) }

// The lesson turns to its next hint's plan 0.7 s after a move.
pub fn wait_for_lesson_to_turn() { wait(1s) }

pub fn wait_for_other_tabs() { wait(1s) }

// Lets a dialog finish opening, or the browser finish with a resize.
pub fn wait_for_layout() { wait(1s) }
