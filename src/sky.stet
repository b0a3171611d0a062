// Clouds, which drift across the field from the first loop to the last.
must only panic explicitly

part proofs/sky

import ./units { LoopCount, Percent }

const max_clouds = 100

// Each cloud's rounding adds to the others', so light is counted much more finely than a percent.
const full_light = 1_000_000
type Millionths = Int where 0 <= it <= full_light

pub type SecondsPerLoop = Int where 1 <= it <= 3_600

pub data Cloud {
  shade: Percent,  // How much of the sunshine it blocks.
  width: LoopCount,
  seconds_per_loop: SecondsPerLoop,
}

// Distances are measured in the seconds that the cloud takes to cover them.
data Drifting { cloud: Cloud, front: Size = 0 }

pub type Sky { clouds: List<Drifting> = [] }
  claim @clouds.size <= max_clouds

pub data TooManyClouds {}

pub fn Sky.clear() -> Sky { Sky {} }

pub fn Sky.cloud_count(self) -> Size { @clouds.size }

// Puts a cloud just outside the field.
pub fn Sky.add(edit self, cloud: Cloud) {
  if @clouds.size >= max_clouds { fail TooManyClouds {} }
  @clouds.push(Drifting { cloud })
}

// Moves the clouds on by one second, and forgets those that have left the field.
pub fn Sky.drift(edit self, loops: LoopCount) {
  for edit each in @clouds { each.front += 1 }
  @clouds.retain(each => each.back() < loops * each.cloud.seconds_per_loop)
}

// How much of the sunshine reaches a loop. Each cloud dims what the others let through.
pub fn Sky.daylight(self, index: u16) -> Percent {
  // **Clouds.** It's within 1.02 of the exact percentage, which is 14.3 W/m² of the strongest sun.
  spec whole = exact_whole(@clouds)
  claim (100 * result * whole - 10_000 * exact_part(@clouds, index)).abs() <= 102 * whole

  // A lone cloud's shade is rounded down to a whole percent.
  claim if @clouds is [lone] {
    result == 100 - lone.cloud.shade * lone.cover(index) / lone.cloud.seconds_per_loop
  }

  var light: Millionths = full_light
  for done, each in @clouds {
    invariant is_near_exact(light, @clouds[..done], index)
    invariant if done == 0 { light == full_light }
    invariant if done == 1 { light == full_light - @clouds[0].shade_on(index) }

    shade = each.shade_on(index)
    proof dimming_stays_near_exact(light, shade, @clouds[..done + 1], index)
    if shade > 0 { light = light * (full_light - shade) / full_light }
  }

  // Rounding the light up is rounding the shade down.
  prove if @clouds is [lone] {
    lone.shade_on(index) / 10_000
      == lone.cloud.shade * lone.cover(index) / lone.cloud.seconds_per_loop
  }

  light.ceil_div(full_light / 100)
}

fn Drifting.back(self) -> Int { @front - @cloud.width * @cloud.seconds_per_loop }

// A cloud's edge shades a loop by as much of it as it covers.
fn Drifting.shade_on(self, index: u16) -> Millionths {
  claim result == 10_000 * @cloud.shade * @cover(index) / @cloud.seconds_per_loop

  loop_width = @cloud.seconds_per_loop
  start = Int(index) * loop_width
  covered = min(@front, start + loop_width) - max(@back(), start)
  if covered <= 0 { 0 } else { full_light / 100 * @cloud.shade * covered / loop_width }
}

// How many of a loop's steps lie under the cloud, if each is a second of the cloud's travel.
spec fn Drifting.cover(self, index: Int) -> Int {
  steps = @cloud.seconds_per_loop
  past_start = @front - index * steps
  past_start.clamp(0, steps) - (past_start - @cloud.width * steps).clamp(0, steps)
}

// Clouds let through exactly `exact_part / exact_whole` of the sunshine.
spec fn exact_part(clouds: [Drifting], index: Int) -> Int {
  last = clouds.last() else return 1
  exact_part(clouds[..clouds.size - 1], index)
    * (100 * last.cloud.seconds_per_loop - last.cloud.shade * last.cover(index))
}

spec fn exact_whole(clouds: [Drifting]) -> Int {
  claim result > 0

  last = clouds.last() else return 1
  exact_whole(clouds[..clouds.size - 1]) * (100 * last.cloud.seconds_per_loop)
}
