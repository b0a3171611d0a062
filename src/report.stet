// Words the answers to polls.
import ./plant { Plant }

pub fn status(plant: Plant) -> Text {
  "OK wind_ms={plant.wind.speed} high_wind={yes_or_no(plant.wind.is_high)}"
}

fn yes_or_no(is_so: Bool) -> Str {
  if is_so { "yes" } else { "no" }
}
