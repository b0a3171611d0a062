// Clouds, which drift across the field from the first loop to the last.
must only panic explicitly

import ./units { LoopCount, Percent }

const max_clouds = 100

pub type SecondsPerLoop = Int where 1 <= it <= 3_600

pub data Cloud {
  shade: Percent,  // How much of the sunshine it blocks.
  width: LoopCount,
  seconds_per_loop: SecondsPerLoop,
}

// Distances are measured in the seconds that the cloud takes to cover them.
data Drifting { cloud: Cloud, front: Size = 0 }

pub type Sky { clouds: List<Drifting> = [] }

pub data TooManyClouds {}

pub fn Sky.clear() -> Sky { Sky {} }

pub fn Sky.cloud_count(self) -> Size { @clouds.size }

// Puts a cloud just outside the field.
pub fn Sky.add(edit self, cloud: Cloud) {
  if @clouds.size >= max_clouds { fail TooManyClouds {} }
  @clouds.push(Drifting { cloud })
}

// Moves the clouds on by one second, and forgets those that have left the field.
pub fn Sky.drift(edit self, loops: LoopCount) {
  for edit each in @clouds { each.front += 1 }
  @clouds.retain(each => each.back() < loops * each.cloud.seconds_per_loop)
}

// How much of the sunshine reaches a loop. Each cloud dims what the others let through.
pub fn Sky.daylight(self, index: u16) -> Percent {
  var light: Percent = 100
  for each in @clouds {
    shade = each.shade_on(index)
    if shade > 0 { light = light * (100 - shade) / 100 }
  }

  light
}

fn Drifting.back(self) -> Int { @front - @cloud.width * @cloud.seconds_per_loop }

// A cloud's edge shades a loop by as much of it as it covers.
fn Drifting.shade_on(self, index: u16) -> Percent {
  loop_width = @cloud.seconds_per_loop
  start = Int(index) * loop_width
  covered = min(@front, start + loop_width) - max(@back(), start)
  if covered <= 0 { 0 } else { @cloud.shade * covered / loop_width }
}
