import ./heat_loop { HeatLoop, MirrorSetting }

// The daylight on four loops, some seconds after these clouds set out.
fn daylight_after(seconds: Int, clouds: [Cloud]) -> List<Percent> {
  var sky = Sky.clear()
  for cloud in clouds { sky.add(cloud) }
  for _ in 0..seconds { sky.drift(4) }
  List.filled_by(4, i => sky.daylight(u16(i)))
}

const wide = Cloud { shade: 80, width: 2, seconds_per_loop: 10 }

test "a cloud crosses the loops in turn, with soft edges" {
  expect daylight_after(0, [wide]) == [100, 100, 100, 100]
  expect daylight_after(5, [wide]) == [60, 100, 100, 100]
  expect daylight_after(20, [wide]) == [20, 20, 100, 100]
  expect daylight_after(35, [wide]) == [100, 60, 20, 60]
  expect daylight_after(59, [wide]) == [100, 100, 100, 92]
  expect daylight_after(60, [wide]) == [100, 100, 100, 100]
}

test "clouds that overlap dim the light in turn" {
  quick = Cloud { shade: 50, width: 3, seconds_per_loop: 5 }
  expect daylight_after(20, [wide, quick]) == [20, 10, 50, 50]
}

test "the sky holds 100 clouds, and has room again once they've passed" {
  var sky = Sky.clear()
  for _ in 0..100 { sky.add(wide) }
  expect sky.add(wide) fails TooManyClouds {}

  for _ in 0..60 { sky.drift(4) }
  expect sky.cloud_count() == 0
}

type Copies = Int where 1 <= it <= 100
type Elapsed = Int where 0 <= it <= 100

test "however many clouds overlap, wholly or partly, a mirror is within 15 W/m² of the exact figure" (
  bunches: List<(Copies, Percent, Elapsed)>,
) {
  var sky = Sky.clear(), exact = 1_400.0
  for (copies, shade, elapsed) in bunches {
    for _ in 0..min(copies, 100 - sky.cloud_count()) {
      // In 100 seconds, this cloud comes to cover all of the first loop.
      sky.clouds.push(Drifting {
        cloud: Cloud { shade, width: 1, seconds_per_loop: 100 },
        front: elapsed,
      })

      exact *= 1.0 - F64(shade * elapsed) / 10_000.0
    }

    shaded = HeatLoop {
      ..HeatLoop.new(),
      settings: [MirrorSetting { sunshine: 1_400 }; 4],
      daylight: sky.daylight(0),
    }

    expect (F64(shaded.sunshine(0)) - exact).abs() <= 15.0
  }
}
