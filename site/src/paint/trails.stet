// A long exposure of the headlights, which builds up into a map of where people drive. Red holds
// the light of cars that flow, blue that of cars that creep, and green just the last second's.
import gpu
import graphics { Texture }
import shading { Quad, Rgb, Vec2, exp, rgb, rgba, smoothstep, transparent, vec2 }
import ./cars { Sprite }
import ./sight { bounds, map_uv }

// The seconds that it takes the map, and a car's own tail, to fade to about a third.
const map_life: F32 = 36
const tail_life: F32 = 0.55

// The texture's 16-bit numbers would round one frame's fading away, so the map fades in steps.
const fade_step: F32 = 0.25

const half_thickness: F32 = 0.5

pub type Trails { pub readonly exposure: Texture, places: List<Vec2>, time: F32, faded_at: F32 }

data Streak { from: Vec2, heading: Vec2, length: F32, light: Rgb }

pub fn Trails.new(cars: [Sprite], time: F32) -> Trails {
  sampler = graphics.Sampler { repeats: false, mipmaps: false }
  exposure =
    graphics.create_texture_by_drawing(2304, 1440, transparent, (edit _) => {}, sampler: sampler)
  Trails { exposure, places: cars.map(car => car.at), time, faded_at: time }
}

// Adds the light of all the driving since the last call.
pub fn Trails.expose(edit self, cars: [Sprite], time: F32) {
  streaks = List.filled_by(cars.size, i => streak(@places[i], cars[i]))
  map_kept = fade_map(edit @faded_at, time)
  kept = rgba(map_kept, exp((@time - time) / tail_life), map_kept * map_kept, 1)
  @exposure.redraw(none, (edit pass) => {
    pass.camera = bounds
    pass.fill_with_alpha(:multiply, _ => kept)
    pass.draw_quads(
      gpu.Buffer.of(streaks),
      :add,
      streak => streak.quad(),
      (pixel, streak) => streak.light_at(pixel.position_2d()).opaque(),
    )
  })

  (@places, @time) = (cars.map(car => car.at), time)
}

// The share of the map's light that's kept at this frame.
fn fade_map(edit faded_at: F32, time: F32) -> F32 {
  if time - faded_at < fade_step { return 1 }
  exp((replace(edit faded_at, time) - time) / map_life)
}

fn streak(from: Vec2, car: Sprite) -> Streak {
  light = rgb(1 - car.braking, 1 - car.braking, car.braking) * car.lights
  Streak {
    from,
    heading: (car.at - from).normalize_or_zero(),
    length: (car.at - from).length(),
    light,
  }
}

fn Streak.quad(self) -> Quad {
  Quad {
    center: @from + @heading * (@length / 2),
    across: @heading * (@length / 2 + 1),
    down: @heading.perpendicular() * (half_thickness * 3),
  }
}

// One streak fades in just as the one before it fades out, so a trail is even at any frame rate.
fn Streak.light_at(self, at: Vec2) -> Rgb {
  (along, across) = ((at - @from).dot(@heading), (at - @from).cross(@heading) / half_thickness)
  @light * ((smoothstep(-1, 1, along) - smoothstep(-1, 1, along - @length)) * exp(-across * across))
}

// The light that the trails add to a place.
pub fn glow_at(exposure: Texture, at: Vec2) -> Rgb {
  seen = exposure.sample(map_uv(at))
  rgb(1, 0.5, 0.11) * compress(seen.r)
    + rgb(1, 0.78, 0.4) * (min(seen.g, 1.2) * 0.5)
    + rgb(0.8, 0.04, 0.03) * compress(seen.b)
}

// One car's trail shows, and yet a hundred don't drown the cars themselves.
fn compress(passes: F32) -> F32 { passes * 0.11 / (1 + max(passes, 0) * 0.45).sqrt() }
