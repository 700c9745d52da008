// Arrows and glowing lines, which are drawn over the town to say what the scheme is.
import gpu
import graphics { RenderPass }
import shading { Quad, Rgb, Rgba, Vec2, abs, black, gray, smoothstep, vec2 }
import ../town/shapes { Capsule, Plot, Pose }
import ./roofs { Roof }
import ./sight { Sight }

// `size` is in meters, from the middle to the tip.
pub data Arrow { pose: Pose, size: F32, color: Rgb }

pub data Line { shape: Capsule, color: Rgb }

// The town is darkened by `dimming`, from 0 to 1, and then the `lit` roofs are drawn over it.
pub data Marks {
  dimming: F32 = 0,
  lit: List<Roof> = [],
  lines: List<Line> = [],
  arrows: List<Arrow> = [],
}

pub fn Marks.add_line(edit self, points: [Vec2], radius: F32, color: Rgb) {
  for i in 1..points.size {
    @lines.push(Line { shape: Capsule { from: points[i - 1], to: points[i], radius }, color })
  }
}

const glow_reach: F32 = 3.5

pub fn Marks.draw(self, edit pass: RenderPass, sight: Sight) {
  kept = gray(1 - @dimming).opaque()
  if @dimming > 0 { pass.fill_with_alpha(:multiply, _ => kept) }
  roofs.draw_lit(edit pass, gpu.Buffer.of(@lit), sight)

  // Marks grow more slowly than the town as it's zoomed, so that they don't hide the cars.
  scale = (sight.camera.size.y / 680).sqrt().clamp(0.4, 1)

  // A glow keeps the brighter color, in place of adding, which hides the overlap where pieces join.
  lines = gpu.Buffer.of(@lines)
  pass.draw_quads(
    lines,
    :max,
    line => line.shape.quad(glow_reach),
    (pixel, line) => line.glow_at(pixel.position_2d(), scale).opaque(),
  )
  pass.draw_quads(
    lines,
    :alpha,
    line => line.shape.quad(sight.pixel),
    (pixel, line) => line.color_at(pixel.position_2d(), scale, sight),
  )
  pass.draw_quads(
    gpu.Buffer.of(@arrows),
    :alpha,
    arrow => Quad.square(arrow.pose.at, arrow.size * 1.5 + sight.pixel * 2),
    (pixel, arrow) => Arrow { ..arrow, size: arrow.size * scale }.color_at(
      pixel.position_2d(),
      sight,
    ),
  )
}

fn Line.glow_at(self, at: Vec2, scale: F32) -> Rgb {
  @color * (smoothstep(glow_reach * scale, -1, @shape.distance_to(at)).powi(2) * 0.3)
}

// A dim line is see-through, so that it can fade in and out.
fn Line.color_at(self, at: Vec2, scale: F32, sight: Sight) -> Rgba {
  strength = min(@color.r + @color.g + @color.b, 1)
  @color.with_alpha(sight.coverage(@shape.distance_to(at) + @shape.radius * (1 - scale)) * strength)
}

// An arrowhead with a notch in its tail, and a dark edge so that it shows against the trails.
fn Arrow.color_at(self, at: Vec2, sight: Sight) -> Rgba {
  local = Plot { center: @pose.at, axis: @pose.heading, half: Vec2.zero() }.to_local(at)
  folded = vec2(local.x, abs(local.y))
  past_side = (folded - vec2(@size, 0)).dot(vec2(0.39, 0.92))
  past_tail = (folded - vec2(@size * -0.4, 0)).dot(vec2(-0.84, -0.54))
  distance = max(past_side, past_tail)
  black.mix(@color, sight.coverage(distance)).with_alpha(sight.coverage(distance - @size * 0.16))
}
