// Turns the scene's light into the picture on the screen.
import graphics { Frame, Texture }
import shading { black, direction, exp, smoothstep, transparent, vec2 }

const halo_samples = 24

// Turning by this much each time spreads samples evenly around a point.
const golden_angle: F32 = 2.4

// Bright lights get a halo, the corners are darkened, and the brightest light fades gently to
// white.
pub fn develop(take frame: Frame, scene: Texture) {
  (width, height) = (max(frame.width / 4, 1), max(frame.height / 4, 1))
  step = vec2(1 / F32(frame.width), 1 / F32(frame.height))
  highlights = frame.render_to_texture(
    width,
    height,
    transparent,
    (edit pass) => pass.fill(pixel => {
      var sum = black
      for corner in [vec2(-1, -1), vec2(1, -1), vec2(-1, 1), vec2(1, 1)] {
        light = pixel.sample(scene, pixel.uv + corner * step).rgb()
        sum += light * smoothstep(0.3, 1.1, max(light.r, max(light.g, light.b)))
      }

      sum / 4
    }),
  )

  reach = vec2(F32(height) / F32(width), 1) * 0.02
  halo = frame.render_to_texture(width, height, transparent, (edit pass) => pass.fill(pixel => {
    var sum = black
    for i in 0..halo_samples {
      offset = direction(F32(i) * golden_angle) * (F32(i) / F32(halo_samples))
      sum += pixel.sample(highlights, pixel.uv + offset * reach).rgb()
    }

    sum / F32(halo_samples)
  }))

  frame.render_to_screen(black, (edit pass) => pass.fill(pixel => {
    light = pixel.sample(scene, pixel.uv).rgb() + pixel.sample(halo, pixel.uv).rgb() * 0.45
    vignette = 1.5 - (pixel.uv - 0.5).length_squared() * 1.3
    (light * vignette).map(amount => 1 - exp(-amount))
  }))
}
