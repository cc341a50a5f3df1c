import ./page/clock
import ./page/map { TownMap }
import ./page/plan

task keep_time {
  var last_frame = await Window.next_frame()
  loop {
    frame = await Window.next_frame()
    clock.advance(frame - last_frame, plan.march.ends())
    last_frame = frame
  }
}

view Page() {
  <main><TownMap/></main>
}
