import ./page/clock
import ./page/map { TownMap }
import ./page/today

task keep_time {
  var last_frame = await Window.next_frame()
  loop {
    frame = await Window.next_frame()
    if today.forecast is some(forecast) { clock.advance(frame - last_frame, forecast.ends) }
    last_frame = frame
  }
}

view Page() {
  <main><TownMap/></main>
}
