import ./town/town { Town, half_width }

test "zooming keeps the place under the pointer, and zooming out shows the whole town again" {
  var viewport = Viewport {}
  held = viewport.to_world(vec2(900, 500))
  viewport.follow(Motion { x: 900.0, y: 500.0, scale: 3.0 })
  expect viewport.zoom == 3 and (viewport.to_window(held) - vec2(900, 500)).length() < 0.01

  viewport.zoom_by(0.0)
  expect viewport.zoom == 1 and viewport.center.length() < 0.01
}

test "the town can't be dragged out of sight" {
  var viewport = Viewport {}
  viewport.zoom_by(100.0)
  viewport.follow(Motion { x: 0.0, y: 0.0, dx: 90_000.0, dy: -90_000.0 })
  expect viewport.zoom == closest_zoom
    and -650 < viewport.center.x < -500
    and 320 < viewport.center.y < 420
}

// Both curbs of every street are inside the window.
fn shows_all_of(viewport: Viewport, town: Town) -> Bool {
  (camera, curb) = (viewport.camera(), vec2(half_width, half_width))
  town.roads.all(road => road.path.points.all(point => {
    room = (point - curb - camera.top_left).min(camera.top_left + camera.size - point - curb)
    room.x >= 0 and room.y >= 0
  }))
}

test "a phone shows the castle and the hamlet" {
  expect shows_all_of(Viewport { size: vec2(390, 844) }, Town(1))
}
