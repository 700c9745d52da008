// The color of each roof, which says how far out of their way its owner now drives, or
// what a held stroke would do to that.
import shading { Rgb, gray, mix, rgb }
import ../game { Game }
import ../plan/effects { Effects, Fortune, fortune_of }
import ../town/town { Town }
import ./roofs { Roof }

// A detour of this many meters gets the last color.
pub const longest_detour = 1100

// Evenly spaced, from no detour to the longest. The legend in style.css shows the same colors.
const scale: [Rgb; _] = [
  rgb(0.045, 0.075, 0.125),
  rgb(0.012, 0.105, 0.14),
  rgb(0.026, 0.066, 0.2),
  rgb(0.115, 0.042, 0.19),
  rgb(0.31, 0.032, 0.1),
  rgb(0.56, 0.1, 0.03),
]

pub fn tint(detour: F32) -> Rgb {
  place = (detour / F32(longest_detour)).clamp(0, 1) * F32(scale.size - 1)
  below = place.to_int_clamped(0, scale.size - 2)
  scale[below].mix(scale[below + 1], place - F32(below))
}

pub fn roofs_of(game: Game) -> List<Roof> {
  List.filled_by(game.town.houses.size, i => {
    plot = game.town.houses[i].plot
    (before, now) = (game.change.before.detours[i], game.council.plan.detours[i])
    Roof { plot, tint: tint(mix(F32(before), F32(now), game.progress_at(plot.center))) }
  })
}

// None of these is on the detour's scale, and they differ in brightness as well as hue. The legend
// in style.css shows the first two.
table forecast_tint(fortune: Fortune) -> Rgb {
  :gains   => rgb(0.012, 0.24, 0.025)
  :loses   => rgb(0.48, 0.39, 0.01)
  :neither => gray(0.035)
}

pub fn forecast_roofs(town: Town, effects: Effects) -> List<Roof> {
  List.filled_by(town.houses.size, i => {
    Roof { plot: town.houses[i].plot, tint: forecast_tint(fortune_of(effects.rise(i))) }
  })
}
