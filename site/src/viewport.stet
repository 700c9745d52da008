// Which part of the world the window shows.
import shading { Camera2d, Vec2, vec2 }
import extra/gestures { Motion }
import ./town/town { Town }

// Most towns and their outlying districts fit in this many meters.
const usual_town_size = vec2(1200, 730)

// The meters from the middle of a street to the backs of its houses.
const street_margin: F32 = 18

pub const closest_zoom: F32 = 8

// `size` is the window's, in CSS pixels. All of `town_size` shows when the zoom is 1.
pub data Viewport {
  size: Vec2 = vec2(1280, 800),
  town_size: Vec2 = usual_town_size,
  center: Vec2 = Vec2.zero(),
  zoom: F32 = 1,
}

// How many pixels a meter takes.
pub fn Viewport.scale(self) -> F32 { min(@size.x / @town_size.x, @size.y / @town_size.y) * @zoom }

pub fn Viewport.camera(self) -> Camera2d {
  size = @size / @scale()
  Camera2d { top_left: @center - size / 2, size }
}

pub fn Viewport.to_world(self, pixel: Vec2) -> Vec2 { @camera().top_left + pixel / @scale() }
pub fn Viewport.to_window(self, at: Vec2) -> Vec2 { (at - @camera().top_left) * @scale() }

pub fn Viewport.resize(edit self, size: Vec2) {
  @size = size
  @keep_town_in_sight()
}

pub fn Viewport.make_room_for(edit self, town: Town) {
  @town_size = usual_town_size
  for road in town.roads {
    for point in road.path.points {
      @town_size = @town_size.max((point.abs() + street_margin) * 2)
    }
  }

  @keep_town_in_sight()
}

// Pans and zooms, so that what was under a gesture stays under it.
pub fn Viewport.follow(edit self, motion: Motion) {
  now = vec2(F32(motion.x), F32(motion.y))
  held = @to_world(now - vec2(F32(motion.dx), F32(motion.dy)))
  @zoom = (@zoom * F32(motion.scale)).clamp(1, closest_zoom)
  @center += held - @to_world(now)
  @keep_town_in_sight()
}

pub fn Viewport.zoom_by(edit self, factor: F64) {
  @follow(Motion { x: F64(@size.x) / 2.0, y: F64(@size.y) / 2.0, scale: factor })
}

fn Viewport.keep_town_in_sight(edit self) {
  // The margin lets the edge of the town be dragged out from under the page's text.
  margin = min(@zoom - 1, 1) * 90
  slack = ((@town_size - @camera().size) / 2 + margin).max(Vec2.zero())
  @center = @center.min(slack).max(slack * -1)
}
