// Picks the place where one more gap would save most.

// `changes[k]` is how much more time would be lost if the gap behind band k were opened or closed.
// Returns none until they've all been tried, or if none would help.
pub fn best_of(changes: [Int], gaps: [Bool]) -> Int? {
  spec one_would_help = changes.size >= gaps.size
    and any band in 0..gaps.size { not gaps[band] and changes[band] < 0 }
  claim (result is not none) == one_would_help
  claim if result is some(best) {
    0 <= best < gaps.size
      and not gaps[best]
      and changes[best] < 0
      and every band in 0..gaps.size { gaps[band] or changes[best] <= changes[band] }
  }

  if changes.size < gaps.size { return none }
  List
    .filled_by(gaps.size, band => Int(band))
    .filter(band => not gaps[band] and changes[band] < 0)
    .min_by(band => changes[band])
}

expect best_of([-5, -9, -7], [false, true, false]) == 2
expect best_of([-5], [false, false]) is none
expect best_of([4, 0], [false, false]) is none
expect best_of([-5, -5], [false, false]) == 0
expect best_of([], []) is none
