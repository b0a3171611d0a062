fn loops_with(outlets: [Heat]) -> List<HeatLoop> {
  outlets.map(outlet => {
    var each_loop = HeatLoop.new()
    each_loop.pipe.absorb(3, outlet - each_loop.pipe.outlet())
    each_loop
  })
}

// The oil that leaves loops with these outlets, at 10 kg/s from each.
fn stream_from(outlets: [Heat]) -> Stream {
  outflow(loops_with(outlets), List<Flow>.filled(outlets.size, 10_000))
}

fn heat_at(degrees: Int) -> Heat { degrees * oil.cell_joules_per_degree }

// At 10 kg/s, each degree is worth 24 kW.
test "a loop may charge the salt from exactly 380 °C, and below that only makes steam" {
  expect stream_from([heat_at(380) - 1]).offer() == Offer { kj: 1_919, chargeable_kj: 0 }
  expect stream_from([heat_at(380)]).offer() == Offer { kj: 1_920, chargeable_kj: 1_920 }
  expect stream_from([heat_at(395)]).offer() == Offer { kj: 2_280, chargeable_kj: 2_280 }
}

test "each loop's own outlet decides whether it may charge, and not the mixed oil" {
  expect stream_from([heat_at(395), heat_at(379)]).offer().chargeable_kj == 2_280
  expect stream_from([heat_at(300), heat_at(380)]).offer().chargeable_kj == 1_920
}

test "steam gets only what the mixed oil holds above 300 °C" {
  expect stream_from([heat_at(each(200, 299, 300))]).offer().kj == 0
  expect stream_from([heat_at(301)]).offer().kj == 24
  expect stream_from([heat_at(390), heat_at(220)]).offer().kj == 240
}

test "the mixed outlet weighs each loop by its flow" {
  loops = loops_with([heat_at(300), heat_at(390), heat_at(200)])
  expect mixed_outlet(loops, [2_000, 4_000, 0]) == heat_at(360)
}
