// How hard a puzzle is.
import ./grid { Grid }

// Each level has the reasons of those before it.
pub type Level =
  | easy    // separation, pool, reach, water's escape, and land that has just one exit
  | medium  // the rest of island's escape
  | hard    // coast and far pool

// The lowest level whose reasons finish a puzzle, and how often the level below gets stuck on it.
pub data Grade { level: Level = :easy, stalls: Int = 0 }

// Counts a time when nothing below this level would help. Stalls at a lower level no longer count
// once a higher one is needed.
pub fn Grade.note_stall(edit self, level: Level) {
  if Int(level) > Int(@level) { self = Grade { level } }
  if level == @level { @stalls += 1 }
}

pub fn Grade.words(self) -> Text { "{@level.name}, {@stalls.with_noun("stall")}" }

// How many stalls a puzzle that's made at this level has to have. However small it is, it can't be
// above easy without one.
pub fn least_stalls(level: Level, grid: Grid) -> Int {
  if level is :easy { 0 } else { (grid.width * grid.height / 30).clamp(1, 5) }
}

// How many more stalls it would take to be a puzzle of this level, if it's no harder than that.
pub fn Grade.stalls_lacking(self, level: Level, grid: Grid) -> Int {
  max(least_stalls(level, grid) - if @level == level { @stalls } else { 0 }, 0)
}
