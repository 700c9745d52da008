// Everything that stands up from the ground, as the moon lights it from above.
import gpu
import graphics { RenderPass, Texture }
import shading {
  Rgb, Rgba, Vec2, abs, black, floor, fract, mix, noise, rgb, sign, sin, smoothstep, step, vec2,
}
import ../town/scenery { Fixture }
import ../town/shapes { Plot }
import ./ground { nearest, scatter }
import ./sight { Sight, lamplight, moonlight, toward_moon }

pub data Roof { plot: Plot, tint: Rgb }

pub fn draw(
  edit pass: RenderPass,
  roofs: gpu.Buffer<Roof>,
  fixtures: gpu.Buffer<Fixture>,
  survey: Texture,
  sight: Sight,
) {
  pass.draw_quads(
    roofs,
    :alpha,
    roof => roof.plot.quad(5),
    (pixel, roof) => shadow(roof.plot.distance_to(lifted(pixel.position_2d()))),
  )
  pass.draw_quads(
    fixtures,
    :alpha,
    fixture => fixture.plot.quad(5),
    (pixel, fixture) => shadow(outline(fixture, lifted(pixel.position_2d()))),
  )
  pass.draw_quads(
    roofs,
    :alpha,
    roof => roof.plot.quad(sight.pixel),
    (pixel, roof) => roof.color_at(pixel.position_2d(), survey, sight),
  )
  pass.draw_quads(
    fixtures,
    :alpha,
    fixture => fixture.plot.quad(sight.pixel),
    (pixel, fixture) => fixture_color(fixture, pixel.position_2d(), sight),
  )
}

// Adds each roof's tint as light.
pub fn draw_lit(edit pass: RenderPass, roofs: gpu.Buffer<Roof>, sight: Sight) {
  pass.draw_quads(
    roofs,
    :add,
    roof => roof.plot.quad(sight.pixel),
    (pixel, roof) => {
      at = pixel.position_2d()
      (roof.tint * gable(roof.plot, at, sight)).with_alpha(
        sight.coverage(roof.plot.distance_to(at) + 0.5)
      )
    },
  )
}

// The place on a roof whose shadow falls here.
fn lifted(at: Vec2) -> Vec2 { at + toward_moon * 2.4 }

fn shadow(distance: F32) -> Rgba { black.with_alpha(smoothstep(1.6, -1, distance) * 0.55) }

fn Roof.color_at(self, at: Vec2, survey: Texture, sight: Sight) -> Rgba {
  luck = scatter(@plot.center.map(floor))
  tiles = @tint * (0.78 + luck * 0.44)
  lit = tiles * gable(@plot, at, sight) + (tiles + 0.12) * nearest(survey, at).lamp_glow() * 0.6

  // Each house has a chimney, and a window that's lit for part of the evening.
  local = @plot.to_local(at)
  chimney = (local - @plot.half * vec2(luck - 0.5, 0.45)).abs()
  window = (local - @plot.half * vec2(0.9 - luck * 1.8, -0.5) * 0.6).abs()
  is_awake = smoothstep(0.45, 0.5, sin(sight.time * 0.03 + luck * 300))
  lit
    .mix(lit * 0.3, sight.coverage(max(chimney.x, chimney.y) - 0.6))
    .mix(lamplight * 1.5, sight.coverage(max(window.x, window.y) - 0.55) * is_awake)
    .with_alpha(sight.coverage(@plot.distance_to(at) + 0.2))
}

// How bright a pitched roof is. Its ridge runs the long way, and the side toward the moon is
// lighter.
fn gable(plot: Plot, at: Vec2, sight: Sight) -> F32 {
  is_wide = plot.half.x > plot.half.y
  downhill = if is_wide { plot.axis.perpendicular() } else { plot.axis }
  from_ridge = (at - plot.center).dot(downhill)
  slope = (sight.coverage(-from_ridge) * 2 - 1) * downhill.dot(toward_moon)
  courses = sin(from_ridge * 7) * 0.1 * sight.detail(0.9)
  ridge = sight.coverage(abs(from_ridge) - 0.2) * 0.3
  0.85 + slope * 0.42 + courses + ridge - abs(from_ridge) * 0.035
}

fn outline(fixture: Fixture, at: Vec2) -> F32 {
  from_rim = (at - fixture.plot.center).length() - fixture.plot.half.x
  match fixture.form {
    :hall | :rampart => fixture.plot.distance_to(at)
    :tower => from_rim
    :tree => from_rim + noise(at * 0.55) * 2.2
  }
}

fn fixture_color(fixture: Fixture, at: Vec2, sight: Sight) -> Rgba {
  plot = fixture.plot
  outward = (at - plot.center) / plot.half.x
  color = match fixture.form {
    :hall => rgb(0.3, 0.29, 0.24) * gable(plot, at, sight)
    :rampart => rgb(0.09, 0.1, 0.125) * battlements(plot.to_local(at), sight)
    :tower => rgb(0.19, 0.19, 0.185) * (0.85 + outward.normalize_or_zero().dot(toward_moon) * 0.55)
    :tree =>
      rgb(0.009, 0.03, 0.028) * (0.7 + outward.dot(toward_moon) * 0.8 + noise(at * 0.9) * 0.6)
  }

  color.with_alpha(sight.coverage(outline(fixture, at)))
}

fn battlements(local: Vec2, sight: Sight) -> F32 {
  merlons = mix(0.5, step(0.5, fract(local.x * 0.45)), sight.detail(2.2))
  0.7 + sight.coverage(1.1 - abs(local.y)) * (0.2 + merlons * 0.6)
}
