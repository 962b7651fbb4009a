// Four edges of the Tea Tray: where to tap each, and the line that a cut there draws.

// A 1, which the answer cuts for six.
pub const a = (1.0, 0.5)
pub const line_a = "M100 0v100"

// It has no number, and no plan cuts it.
pub const b = (2.0, 0.5)
pub const line_b = "M200 0v100"

// A 2, which the answer cuts for four and six.
pub const c = (1.5, 1.0)
pub const line_c = "M100 100h100"

// It has no number, and the answer cuts it for four.
pub const d = (1.0, 1.5)
pub const line_d = "M100 100v100"
