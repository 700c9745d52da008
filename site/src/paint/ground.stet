// The fields, yards, streets and river. They're all drawn from one survey of the town, which is a
// texture that says how near each place is to a street, to the water and to a lamp.
import gpu
import graphics { Texture }
import shading {
  Rgb, Vec2, abs, direction, floor, fract, mix, noise, random, rgb, rgba, sin, smoothstep,
  transparent, vec2,
}
import ../town/shapes { Capsule }
import ../town/town { Town }
import ./sight { Sight, bounds, lamplight, map_uv, moonlight, toward_moon }

// The survey measures distances up to this many meters.
const reach: F32 = 30

const field_size = vec2(70, 120)

pub fn survey(town: Town) -> Texture {
  graphics.create_texture_by_drawing(
    1440,
    900,
    transparent,
    (edit pass) => {
      pass.camera = bounds
      measure(edit pass, town.paving(), rgb(1, 0, 0))
      measure(edit pass, town.water, rgb(0, 1, 0))
      measure(
        edit pass,
        town.lamps().map(at => Capsule { from: at, to: at, radius: 0 }),
        rgb(0, 0, 1),
      )
    },
    sampler: graphics.Sampler { repeats: false, mipmaps: false },
  )
}

// A nearer shape writes a larger number, so the greatest in a channel is from the nearest.
fn measure(edit pass: graphics.RenderPass, shapes: [Capsule], channel: Rgb) {
  pass.draw_quads(
    gpu.Buffer.of(shapes),
    :max,
    shape => shape.quad(reach),
    (pixel, shape) => (channel * (reach - shape.distance_to(pixel.position_2d()))).opaque(),
  )
}

// The distances from a place to the nearest of each thing, which are negative inside it.
pub data Nearest { street: F32, water: F32, lamp: F32 }

pub fn nearest(survey: Texture, at: Vec2) -> Nearest {
  found = survey.sample(map_uv(at))
  Nearest { street: reach - found.r, water: reach - found.g, lamp: reach - found.b }
}

pub fn Nearest.lamp_glow(self) -> Rgb { lamplight * (smoothstep(18, -2, @lamp).powi(3) * 0.9) }

pub fn color_at(at: Vec2, survey: Texture, sight: Sight) -> Rgb {
  near = nearest(survey, at)
  light = moonlight + near.lamp_glow()
  yard = rgb(0.03, 0.04, 0.044) * (0.75 + noise(at * 0.08) * 0.5)
  var color = yard.mix(fields(at, sight), smoothstep(20, 29, near.street)) * light

  // The banks are stone in the town, and mud outside it.
  bank = rgb(0.07, 0.085, 0.07).mix(rgb(0.24, 0.22, 0.2), smoothstep(22, 12, near.street))
  color = color.mix(bank * light, sight.coverage(near.water - 1.3))
  if near.water < sight.pixel {
    color = color.mix(water(at, near, survey, sight), sight.coverage(near.water))
  }

  color = color.mix(rgb(0.19, 0.18, 0.17) * light, sight.coverage(near.street - 1))
  color.mix(cobbles(at, sight) * light, sight.coverage(near.street + 0.2))
}

// A patchwork with hedges, in which each field is plowed its own way.
fn fields(at: Vec2, sight: Sight) -> Rgb {
  slanted = at.rotate(direction(0.5)) / field_size + noise(at / 210) * 1.1
  place = vec2(slanted.x * (0.7 + scatter(vec2(0, floor(slanted.y))) * 1.3), slanted.y)
  crop = scatter(place.map(floor))
  furrows = sin(at.dot(direction(floor(crop * 7) * 1.57 - 0.5)) * 1.9) * sight.detail(3.3)
  soil = rgb(0.02, 0.042, 0.046).mix(rgb(0.048, 0.062, 0.058), crop) * (1 + furrows * 0.16)
  from_middle = (place.map(fract) - 0.5).abs()
  to_hedge = min((0.5 - from_middle.x) * field_size.x, (0.5 - from_middle.y) * field_size.y)
  soil.mix(rgb(0.012, 0.028, 0.022), smoothstep(2.6, 0.6, to_hedge + noise(at * 0.4) * 1.4))
}

fn cobbles(at: Vec2, sight: Sight) -> Rgb {
  place = vec2(at.x * 1.3 + floor(at.y * 1.7) * 0.5, at.y * 1.7)
  dome = smoothstep(0.62, 0.3, (place.map(fract) - 0.5).length())
  stone = dome * (0.8 + scatter(place.map(floor)) * 0.6) + 0.25
  rgb(0.085, 0.085, 0.095) * mix(1, stone, sight.detail(0.8) * 0.6)
}

fn water(at: Vec2, near: Nearest, survey: Texture, sight: Sight) -> Rgb {
  drift = at * vec2(0.13, 0.42) - vec2(0, sight.time * 0.55)
  ripples = (noise(drift * 5.7 - vec2(sight.time * 0.7, 0)) - 0.5) * sight.detail(0.8)
  waves = noise(drift) * 0.6 + noise(drift * 2.3 + vec2(sight.time * 0.4, 7)) * 0.4 + ripples * 0.25
  depths = rgb(0.009, 0.038, 0.078).mix(rgb(0.005, 0.022, 0.06), smoothstep(0, -12, near.water))
  glitter = smoothstep(0.62, 0.9, waves) * smoothstep(0.3, 0.8, noise(at / 90 + sight.time * 0.03))

  // The lamps are mirrored in the waves, and a bridge casts its shadow on them.
  mirrored = nearest(survey, at + vec2(waves - 0.5, 0) * 9).lamp_glow() * (waves * waves * 0.7)
  shade = mix(0.35, 1, smoothstep(0, 2.5, nearest(survey, at + toward_moon * 5).street))
  (depths * (0.75 + waves * 0.6) + moonlight * (glitter * 0.3)) * shade + mirrored
}

// A random number from 0 to 1 for each cell of a grid.
pub fn scatter(cell: Vec2) -> F32 { noise(cell + 0.001) }
