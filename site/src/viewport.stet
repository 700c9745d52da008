// Which part of the world the window shows.
import shading { Camera2d, Vec2, vec2 }

// The town and its outlying districts fit in this many meters.
const town_size = vec2(1200, 680)

// `size` is the window's, in CSS pixels.
pub data Viewport { size: Vec2 = vec2(1280, 800) }

// How many pixels a meter takes.
pub fn Viewport.scale(self) -> F32 { min(@size.x / town_size.x, @size.y / town_size.y) }

pub fn Viewport.camera(self) -> Camera2d {
  size = @size / @scale()
  Camera2d { top_left: size * -0.5, size }
}

pub fn Viewport.to_world(self, pixel: Vec2) -> Vec2 { @camera().top_left + pixel / @scale() }
pub fn Viewport.to_window(self, at: Vec2) -> Vec2 { (at - @camera().top_left) * @scale() }
