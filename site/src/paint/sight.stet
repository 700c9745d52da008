// What every shader needs to know about the moment that it draws.
import shading { Camera2d, Rgb, Vec2, rgb, saturate, vec2 }

// The part of the world that the lasting textures cover, in meters.
pub const bounds = Camera2d { top_left: vec2(-720, -450), size: vec2(1440, 900) }

pub const moonlight = rgb(0.2, 0.28, 0.46)
pub const toward_moon = vec2(-0.6, -0.8)
pub const lamplight = rgb(1, 0.56, 0.2)

// `pixel` is the width of one of the picture's pixels, in meters.
pub data Sight { camera: Camera2d, pixel: F32, time: F32 }

// How much of a pixel a shape covers, given the distance from its outline.
pub fn Sight.coverage(self, distance: F32) -> F32 { saturate(0.5 - distance / @pixel) }

// Fades out a pattern of this size as it gets too fine to see, so that it doesn't shimmer.
pub fn Sight.detail(self, meters: F32) -> F32 { saturate(meters / @pixel / 2.5 - 0.6) }

// Where a place is in a texture that covers the bounds.
pub fn map_uv(at: Vec2) -> Vec2 { (at - bounds.top_left) / bounds.size }
