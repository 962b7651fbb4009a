// Saves as older versions of the page wrote them. They're written out by hand, and this file
// imports nothing, so that a change to today's writer can't change them too. The top of
// play/progress.stet says which fields each version lacks.

// A cake's marks are three letters for each of its edges. These stop after the last that's marked.
fn padded(marks: Str, edges: Int) -> Text { marks.pad_end(3 * edges, fill: '.') }

const cupcake_edges = 16
const tray_edges = 38
const wedding_edges = 58

// The first version's save, with Fresh Bake 4821 half played.
pub const fresh_cake_before_the_list = `
  {"last_opened":"tricky-4821","marks":{"tricky-4821":"MARKS"},"served":["tray"]}
  `.replace("MARKS", padded("...======.||.=......|.||..|..........|.....=..|..|..|", 36))

// The first 200 devious cakes each have one cut.
pub fn many_cakes_before_the_list() -> Text {
  edges_by_tin = [60, 57, 56, 58]
  marks =
    List.filled_by(200, at => "\"devious-{at + 1}\":\"{padded("|", edges_by_tin[(at + 1) % 4])}\"")
  `{"marks":{CAKES}}`.replace("CAKES", marks.join(","))
}

// The Wedding Cake has one right cut, on the plan for four.
pub const wedding_before_trials = `
  {"marks":{"wedding":"MARKS"},"changed":["wedding"]}
  `.replace("MARKS", padded(".............|", wedding_edges))

// The Tea Tray has A cut for three, and B cut for three in pencil.
pub fn trial_before_rounds(is_helped: Bool, counts_slips: Bool) -> Text {
  text = `
    {"last_opened":"tray","marks":{"tray":"MARKS"},"served":["loaf","cupcake"],"changed":["tray"],
    "trials":{"tray":"FIRM"},"served_unaided":["cupcake"],"helped":{"tray":HELPED},
    "counts_slips":SWITCH}
    `
  text
    .replace("MARKS", padded("|.....|", tray_edges))
    .replace("FIRM", padded("|", tray_edges))
    .replace("HELPED", "{is_helped}")
    .replace("SWITCH", "{counts_slips}")
}

// The Tea Tray has A cut for six, and Black Forest has been opened since.
pub const forest_opened_before_rounds = `
  {"last_opened":"forest","marks":{"tray":"MARKS"},"served":[],"changed":["tray"],"trials":{},
  "helped":{"tray":false},"served_unaided":[],"counts_slips":false}
  `.replace("MARKS", padded("..|", tray_edges))

// The Cupcake has its first edge cut for three, and has had no help.
pub const cupcake_before_rounds = `
  {"last_opened":"","marks":{"cupcake":"MARKS"},"served":[],"changed":["cupcake"],"trials":{},
  "helped":{"cupcake":false},"served_unaided":[],"counts_slips":false}
  `.replace("MARKS", padded("|", cupcake_edges))
