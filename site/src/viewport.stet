// Which part of the world the window shows.
import shading { Camera2d, Vec2, vec2 }
import extra/gestures { Motion }

// The town and its outlying districts fit in this many meters.
const town_size = vec2(1200, 730)

// A tall window shows only as much as is inside the wall, so that the streets are big enough to
// stroke.
const walled_width: F32 = 860

pub const closest_zoom: F32 = 8

// `size` is the window's, in CSS pixels.
pub data Viewport { size: Vec2 = vec2(1280, 800), center: Vec2 = Vec2.zero(), zoom: F32 = 1 }

// How many pixels a meter takes.
pub fn Viewport.scale(self) -> F32 {
  width = if @size.x < @size.y { walled_width } else { town_size.x }
  min(@size.x / width, @size.y / town_size.y) * @zoom
}

pub fn Viewport.camera(self) -> Camera2d {
  size = @size / @scale()
  Camera2d { top_left: @center - size / 2, size }
}

pub fn Viewport.to_world(self, pixel: Vec2) -> Vec2 { @camera().top_left + pixel / @scale() }
pub fn Viewport.to_window(self, at: Vec2) -> Vec2 { (at - @camera().top_left) * @scale() }

pub fn Viewport.resize(edit self, size: Vec2) {
  @size = size
  @keep_town_in_sight()
}

// Pans and zooms, so that what was under a gesture stays under it.
pub fn Viewport.follow(edit self, motion: Motion) {
  now = vec2(F32(motion.x), F32(motion.y))
  held = @to_world(now - vec2(F32(motion.dx), F32(motion.dy)))
  @zoom = (@zoom * F32(motion.scale)).clamp(1, closest_zoom)
  @center += held - @to_world(now)
  @keep_town_in_sight()
}

pub fn Viewport.zoom_by(edit self, factor: F64) {
  @follow(Motion { x: F64(@size.x) / 2.0, y: F64(@size.y) / 2.0, scale: factor })
}

fn Viewport.keep_town_in_sight(edit self) {
  // The margin lets the edge of the town be dragged out from under the page's text.
  margin = min(@zoom - 1, 1) * 90
  slack = ((town_size - @camera().size) / 2 + margin).max(Vec2.zero())
  @center = @center.min(slack).max(slack * -1)
}
