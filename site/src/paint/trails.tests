test "the map fades to about a third in 36 seconds, in steps that its texture can hold" {
  frames_a_second = each(10, 60, 240)
  var faded_at: F32 = 0, light: F32 = 1
  for frame in 1..=36 * frames_a_second {
    kept = fade_map(edit faded_at, F32(frame) / F32(frames_a_second))

    // A 16-bit float has about three digits.
    expect kept == 1 or kept < 0.995
    light *= kept
  }

  expect 0.36 < light < 0.38
}
