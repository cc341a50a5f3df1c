// Waits for the page to catch up. A worker takes none of a test's time, so each wait only has to
// outlast the page's own pauses.
import test_tabs { wait }

// The page consults its planner every 100 ms, for the figures, the counts and a house's card.
pub fn wait_for_the_planner() { wait(150ms) }

// The gaps are only weighed once the plan has stayed the same for a second.
pub fn wait_for_advice() { wait(2s) }

// The map only learns its new size when it's next drawn.
pub fn wait_for_a_frame() { wait(50ms) }
