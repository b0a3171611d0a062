// Why the rounding of many clouds stays small.
part of sky

// Whether this many millionths is the exact figure, give or take one for each cloud.
spec fn is_near_exact(light: Int, clouds: [Drifting], index: Int) -> Bool {
  (light * exact_whole(clouds) - 1_000_000 * exact_part(clouds, index)).abs()
    <= clouds.size * exact_whole(clouds)
}

proof fn dimming_stays_near_exact(
  light: Millionths,
  shade: Millionths,
  clouds: [Drifting],
  index: Int,
) {
  require clouds.size > 0

  spec earlier = clouds[..clouds.size - 1]
  spec last = clouds[clouds.size - 1]

  require is_near_exact(light, earlier, index)
  require shade == 10_000 * last.cloud.shade * last.cover(index) / last.cloud.seconds_per_loop

  spec dimmed = light * (1_000_000 - shade) / 1_000_000
  claim is_near_exact(dimmed, clouds, index)

  all = 100 * last.cloud.seconds_per_loop
  passed = all - last.cloud.shade * last.cover(index)
  prove 0 <= 1_000_000 * (all - passed) - shade * all < all
  mul_monotonic(1_000_000 * (all - passed) - shade * all, all, light)
  errors_add(
    light,
    earlier.size,
    exact_part(earlier, index),
    exact_whole(earlier),
    dimmed,
    passed,
    all,
  )
}

// Multiplying by `passed / all` makes an earlier error no larger, and its rounding adds one.
proof fn errors_add(
  light: Int,
  error: Int,
  part: Int,
  whole: Int,
  dimmed: Int,
  passed: Int,
  all: Int,
) {
  require whole > 0, 0 <= passed <= all
  require (light * whole - 1_000_000 * part).abs() <= error * whole
  require (dimmed * all - light * passed).abs() <= all
  claim (dimmed * (whole * all) - 1_000_000 * (part * passed)).abs() <= (error + 1) * (whole * all)
}
