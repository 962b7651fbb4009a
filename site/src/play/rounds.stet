// A cake's round lasts from its first mark until it's blank again. Each has a new name, so a note
// that a count of slips was on show can say which round it was in, and a late one can't bring back
// help that Clear has forgotten.
import ./progress { Progress }

pub fn begin_round_if_blank(edit progress: Progress, id: Str, name: Str) {
  claim identical(progress, Progress { ..old progress, rounds: progress.rounds })
  claim every other: Text {
    progress.rounds.get(other)
      == if other == id and not progress.marks.has(id) {
        some(name)
      } else {
        (old progress.rounds).get(other)
      }
  }

  if not progress.marks.has(id) { progress.rounds[id] = name }
}

pub fn round_of(progress: Progress, id: Str) -> Text { progress.rounds.get(id) else "" }

// Whether a count was on show in this round of a cake, given the rounds in which one was noted.
pub fn was_counted(progress: Progress, id: Str, noted: [Text]) -> Bool {
  // A count that was seen isn't overlooked, even if a version from before rounds has dropped the
  // rounds.
  claim if progress.marks.has(id) and noted.has(round_of(progress, id)) { result }
  claim if progress.marks.has(id) and not progress.rounds.has(id) { result == not noted.is_empty() }

  // A note from before Clear doesn't bring the help back, however late it's written.
  claim if not progress.marks.has(id) { not result }
  claim if progress.rounds.get(id) is some(round) and not noted.has(round) { not result }

  progress.marks.has(id)
    and if progress.rounds.get(id) is some(round) { noted.has(round) } else { not noted.is_empty() }
}
