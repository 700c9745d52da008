import ./town/town { half_width }

test "zooming keeps the place under the pointer, and zooming out shows the whole town again" {
  var viewport = Viewport {}
  held = viewport.to_world(vec2(900, 500))
  viewport.follow(Motion { x: 900.0, y: 500.0, scale: 3.0 })
  expect viewport.zoom == 3 and (viewport.to_window(held) - vec2(900, 500)).length() < 0.01

  viewport.zoom_by(0.0)
  expect viewport.zoom == 1 and viewport.center.length() < 0.01
}

test "the town can't be dragged out of sight" {
  var viewport = Viewport {}
  viewport.zoom_by(100.0)
  viewport.follow(Motion { x: 0.0, y: 0.0, dx: 90_000.0, dy: -90_000.0 })
  expect viewport.zoom == closest_zoom
    and -650 < viewport.center.x < -500
    and 320 < viewport.center.y < 420
}

// Both curbs of every street are inside the window.
fn shows_all_of(viewport: Viewport, town: Town) -> Bool {
  (camera, curb) = (viewport.camera(), vec2(half_width, half_width))
  town.roads.all(road => road.path.points.all(point => {
    room = (point - curb - camera.top_left).min(camera.top_left + camera.size - point - curb)
    room.x >= 0 and room.y >= 0
  }))
}

fn opening(town: Town, size: Vec2) -> Viewport {
  var viewport = Viewport {}
  viewport.make_room_for(town)
  viewport.resize(size)
  viewport
}

test "a phone shows the castle and the hamlet" {
  expect shows_all_of(opening(Town(1), vec2(390, 844)), Town(1))
}

type Pixels = Int where 200 <= it <= 4000

test "any window shows every street of any town, on opening and after Show all" (
  seed: u16,
  width: Pixels,
  height: Pixels,
  drag: (i16, i16),
) {
  set_time_limit(120s)
  town = Town(seed)
  var viewport = opening(town, vec2(F32(width), F32(height)))
  expect shows_all_of(viewport, town)

  viewport.follow(Motion { x: 0.0, y: 0.0, dx: F64(drag.0), dy: F64(drag.1), scale: 3.0 })
  viewport.zoom_by(0.0)
  expect shows_all_of(viewport, town)
}

test "the sixth town, which is wider than most, fits a wide window" {
  expect shows_all_of(opening(Town(6), vec2(960, 600)), Town(6))
}
