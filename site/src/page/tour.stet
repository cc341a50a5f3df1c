// Left alone, the island puts on each ready-made parade in turn, until someone uses the page.
import ../town/ready_made { ReadyMade }
import ./plan
import ./playback

var has_been_used = false

// This listens to the window, so it covers every control. A screen reader may click one, or change
// its value, without any press or key.
task notice_first_use {
  await Window.wait_for(["pointerdown", "keydown", "wheel", "click", "input"])
  @has_been_used = true
}

task go_on {
  run while playback.is_over and not @has_been_used and plan.origin is :ready_made(shown)

  await sleep(6s)
  plan.adopt(:ready_made(next_after(shown)))
}

fn next_after(shown: ReadyMade) -> ReadyMade {
  ReadyMade.all[(Int(shown) + 1) % ReadyMade.all.size]
}
