// The wind, and whether it forces the mirrors into their stowed position.

pub type Speed = Int where 0 <= it <= 150  // In meters per second.

// The gap between these keeps a gusty wind from swinging the mirrors back and forth.
const stow_speed = 14
const release_speed = 10

pub type Wind { pub readonly speed: Speed = 0, pub readonly is_high: Bool = false }
  claim if @speed >= 14 { @is_high }
  claim if @speed <= 10 { not @is_high }

pub fn Wind.calm() -> Wind { Wind {} }

pub fn Wind.blow(edit self, speed: Speed) {
  claim @speed == speed
  claim if 10 < speed < 14 { @is_high == old @is_high }

  @is_high = if @is_high { speed > release_speed } else { speed >= stow_speed }
  @speed = speed
}
