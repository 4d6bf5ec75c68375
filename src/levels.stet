// How hard a puzzle is.

// Each level has the reasons of those before it.
pub type Level =
  | easy    // separation, pool, reach, water's escape, and land that has just one exit
  | medium  // the rest of island's escape
  | hard    // coast and far pool

// The lowest level whose reasons finish a puzzle, and how often the level below gets stuck on it.
pub data Grade { level: Level = :easy, stalls: Int = 0 }

// Counts a time when nothing below this level would help. Stalls at a lower level no longer count
// once a higher one is needed.
pub fn Grade.note_stall(edit self, level: Level) {
  if Int(level) > Int(@level) { self = Grade { level } }
  if level == @level { @stalls += 1 }
}

pub fn Grade.words(self) -> Text { "{@level.name}, {@stalls.with_noun("stall")}" }
