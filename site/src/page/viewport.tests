import ../town/town { Town }

test "the whole island fits in a wide window and in a tall one, and isn't stretched" {
  wide = Viewport { width: 2000, height: 600 }.camera()
  expect (wide.size - vec2(4000, 1200)).length() < 0.01
    and (wide.top_left + wide.size / 2).length() < 0.01
  expect (Viewport { width: 435, height: 800 }.camera().size - vec2(1740, 3200)).length() < 0.01
}

test "zooming keeps a place under the pointer, and dragging takes it along" {
  var shown = Viewport { width: 870, height: 600 }
  place = shown.place_at(300, 200)
  shown.follow(Motion { x: 300, y: 200, scale: 4 })
  expect (shown.place_at(300, 200) - place).length() < 0.01
    and (shown.camera().size.y - 300).abs() < 0.01
  shown.follow(Motion { x: 350, y: 180, dx: 50, dy: -20 })
  expect (shown.place_at(350, 180) - place).length() < 0.01
}

test "a place can be brought to the middle, once the map is zoomed in" {
  var shown = Viewport { width: 870, height: 600 }
  shown.center_on(vec2(400, -250))
  expect shown.place_at(435, 300).length() < 0.01
  shown.follow(Motion { x: 300, y: 200, scale: 4 })
  shown.center_on(vec2(400, -250))
  expect (shown.place_at(435, 300) - vec2(400, -250)).length() < 0.01
}

test "a place's point is where that place is found, however the map is zoomed" {
  var shown = Viewport { width: 900, height: 500 }
  shown.follow(Motion { x: 300, y: 200, scale: each(1.0, 4.0) })
  (x, y) = shown.point_of(shown.place_at(120, 430))
  expect (x - 120).abs() < 0.01 and (y - 430).abs() < 0.01
}

test "every house is inside its ring, from its doorstep to its back corners" {
  var shown = Viewport { width: 900, height: 500 }
  shown.follow(Motion { x: 300, y: 200, scale: each(1.0, closest_zoom) })
  for house in Town().homes {
    (ring, side) = (shown.ring_around(house), house.inward.perpendicular() * house.width / 2)
    back = house.doorstep + house.inward * 16.7
    for corner in [house.doorstep - side, house.doorstep + side, back - side, back + side] {
      (x, y) = shown.point_of(corner)
      expect (x - ring.x).hypot(y - ring.y) < ring.radius
    }
  }
}

test "any house can be revealed, clear of the controls, from any zoom and on any screen" {
  (width, height) = each((1144.0, 772.0), (505.0, 390.0), (390.0, 421.0), (740.0, 306.0))
  var start = Viewport { width, height }
  start.follow(Motion { x: 30, y: 200, scale: each(1.0, 2.0, closest_zoom) })
  for house in Town().homes {
    var shown = copy start
    shown.reveal(house)
    ring = shown.ring_around(house)
    expect ring.room_west > 0 and ring.room_east > 0
    expect ring.y - ring.radius >= 52 and ring.y + ring.radius <= height - 72
    expect shown.zoom.scale >= start.zoom.scale
    if house.middle().y.abs() < 200 { expect shown.zoom.scale == start.zoom.scale }
  }
}
