// The cars and their lights.
import gpu
import graphics { RenderPass }
import shading { Quad, Rgb, Rgba, Vec2, abs, exp, fract, mix, random, rgb, smoothstep, step, vec2 }
import ../rules/fleet { Car }
import ../rules/network { Flow }
import ../town/shapes { Plot, Pose }
import ../town/town { Town }
import ../traffic/pace
import ../traffic/traffic { Driver, Traffic }
import ./sight { Sight }

const half_size = vec2(2.2, 1.05)
const headlight = rgb(1, 0.82, 0.5)
const taillight = rgb(1, 0.04, 0.02)
const hazard_light = rgb(1, 0.45, 0)

// A car as it's shown. It trails a little behind where the rules have it, which rounds its corners.
// `lights` and `braking` go from 0 to 1.
pub data Sprite {
  at: Vec2,
  heading: Vec2,
  luck: F32,
  lights: F32 = 1,
  braking: F32 = 0,
  hazards: F32 = 0,
}

pub fn sprites(town: Town, traffic: Traffic) -> List<Sprite> {
  List.filled_by(traffic.drivers.size, i => {
    pose = pose_of(town, traffic.fleet.cars[i])
    Sprite { at: pose.at, heading: pose.heading, luck: random(i) }
  })
}

fn pose_of(town: Town, car: Car) -> Pose {
  town.pose(car.lane, F32(car.along) / F32(town.network.length_of(car.lane)))
}

// Call this at each tick.
pub fn Sprite.follow(edit self, town: Town, flows: [Flow], car: Car, driver: Driver) {
  // Cars keep right where they might meet another. Elsewhere each takes a line of its own. Even a
  // one-way street has oncoming cars for a while after it's turned.
  has_street_to_itself = flows[car.lane.street] == car.lane.flow() and not driver.is_meeting
  line = if has_street_to_itself { @luck * 4.4 - 2.2 } else { 1.3 + @luck * 0.9 }
  pose = pose_of(town, car)
  moved = (pose.beside(if driver.file == :curb { 3.7 } else { line }) - @at) * 0.11
  @at += moved
  @heading = (@heading + moved * 0.5 + pose.heading * 0.05).normalize_or_zero()
  @lights = mix(@lights, if driver.rest > 0 { 0 } else { 1 }, 0.1)
  @braking = mix(@braking, if driver.speed <= pace.creep { 1 } else { 0 }, 0.15)
  @hazards = if car.lane.is_open(flows) { 0 } else { 1 }
}

fn Sprite.body(self) -> Plot { Plot { center: @at, axis: @heading, half: half_size } }

pub fn draw(edit pass: RenderPass, cars: gpu.Buffer<Sprite>, sight: Sight) {
  pass.draw_quads(
    cars,
    :alpha,
    car => car.body().quad(sight.pixel),
    (pixel, car) => car.paint(pixel.position_2d(), sight),
  )
  pass.draw_quads(
    cars,
    :add,
    car => Quad {
      center: car.at + car.heading * 4,
      across: car.heading * 12,
      down: car.heading.perpendicular() * 7,
    },
    (pixel, car) => car.light(car.body().to_local(pixel.position_2d()), sight).opaque(),
  )
}

fn Sprite.paint(self, at: Vec2, sight: Sight) -> Rgba {
  local = @body().to_local(at)
  enamel = rgb(0.1, 0.25, 0.4)
    .mix(rgb(0.5, 0.12, 0.08), fract(@luck * 7))
    .mix(rgb(0.5, 0.5, 0.45), step(0.6, fract(@luck * 31)))
  cabin = Plot { ..@body(), center: @at - @heading * 0.2, half: vec2(1.1, 0.65) }
  glass = sight.coverage(cabin.distance_to(at) - 0.15) * sight.coverage(0.65 - abs(local.x + 0.3))
  rounded = Plot { ..@body(), half: half_size - 0.5 }.distance_to(at) - 0.5
  (enamel * (0.3 + @lights * 0.4)).mix(rgb(0.005, 0.01, 0.02), glass)
    .with_alpha(sight.coverage(rounded))
}

// `local` is measured from the car's center, with x ahead.
fn Sprite.light(self, local: Vec2, sight: Sight) -> Rgb {
  ahead = local.x - half_size.x
  beam = smoothstep(0, 1, ahead) * smoothstep(14, 0, ahead).powi(2)
    * smoothstep(1.1 + max(ahead, 0) * 0.3, 0.2, abs(local.y))
  mirrored = vec2(local.x, abs(local.y))
  front = bulb(mirrored - vec2(half_size.x, 0.65), sight)
  rear = bulb(mirrored - vec2(-half_size.x, 0.65), sight)
  halo = smoothstep(5, 0, (local + vec2(half_size.x, 0)).length()).powi(3)
  blink =
    @hazards * step(0.5, fract(sight.time * 2 + @luck)) * smoothstep(7, 0, local.length()).powi(3)
  (
    headlight * (beam * 0.5 + front * 2.2) * (1 - @braking * 0.55)
      + taillight * (rear * (0.9 + @braking * 2.5) + halo * @braking * 0.7)
  ) * @lights + hazard_light * (blink * 2)
}

// A bulb is never drawn smaller than a pixel, so that it doesn't flicker from afar.
fn bulb(offset: Vec2, sight: Sight) -> F32 {
  radius = max(0.33, sight.pixel * 0.75)
  exp(-offset.length_squared() / (radius * radius))
}
