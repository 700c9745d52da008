const window = vec2(960, 600)
const popup = vec2(272, 146)
const heading = Box { top_left: vec2(24, 20), size: vec2(220, 110) }

fn obstacles_with(trip: List<Vec2>) -> Obstacles {
  buttons = Box { top_left: vec2(360, 560), size: vec2(600, 40) }
  Obstacles { first: [[buttons]], points: trip, clearance: 0, last: [[heading]] }
}

// A point every ten pixels.
fn all_over() -> List<Vec2> {
  List.filled_by(96 * 60, i => vec2(F32(i % 96), F32(i / 96)) * 10)
}

test "a popup goes on the left under the heading, if nothing's there" {
  place = best_place(popup, window, obstacles_with([]))
  expect place.x == 8 and 130 <= place.y < 140
}

test "a popup covers a panel sooner than the trip, but never the buttons" {
  off_heading = all_over().filter(at => at.x > 280 or at.y > 155)
  expect best_place(popup, window, obstacles_with(off_heading)) == vec2(8, 8)

  off_buttons = all_over().filter(at => at.x < 660 or at.y < 440)
  place = best_place(popup, window, obstacles_with(off_buttons))
  expect place.x >= 660 and 400 < place.y <= 560 - popup.y
}

test "a popup covers a panel sooner than a mark, and a mark sooner than the trip" {
  mark = Box { top_left: vec2(100, 200), size: vec2(20, 20) }
  off_corner = all_over().filter(at => at.x > 280 or at.y > 300)
  expect best_place(popup, window, Obstacles {
    ..obstacles_with(off_corner),
    last: [[mark], [heading]],
  }).y < 200 - popup.y

  off_mark = all_over().filter(at => at.x > 280 or at.y < 140 or at.y > 300)
  expect 130
    <= best_place(popup, window, Obstacles {
      ..obstacles_with(off_mark),
      last: [[mark], [heading]],
    }).y
    < 170
}

test "where any place would hide some of the trip, a popup takes the one that hides least" (
  x: u8,
  y: u8,
) {
  // Only a few points are left in a patch that's a little larger than the popup.
  corner = vec2(F32(x) * 2.5, F32(y))
  patch = Box { top_left: corner, size: popup + 30 }
  trip = all_over().filter(at => {
    patch.overlap(Box { top_left: at, size: vec2(1, 1) }) == 0
      or (at.x % 50 == 0 and at.y % 50 == 0)
  })

  offset = best_place(popup, window, obstacles_with(trip)) - corner
  expect -10 <= offset.x <= 40 and -10 <= offset.y <= 40
}

test "a popup finds any gap that it fits with two pixels to spare" (x: u8, y: u8) {
  corner = vec2(F32(x) * 2.5, F32(y) * 1.7) + 8
  far = corner + popup + 2
  walls: List<Box> = [
    Box { top_left: Vec2.zero(), size: vec2(corner.x, window.y) },
    Box { top_left: Vec2.zero(), size: vec2(window.x, corner.y) },
    Box { top_left: vec2(far.x, 0), size: window },
    Box { top_left: vec2(0, far.y), size: window },
  ]

  top_left = best_place(popup, window, Obstacles { ..obstacles_with([]), first: [walls] })
  expect walls.all(wall => wall.overlap(Box { top_left, size: popup }) == 0)
}
