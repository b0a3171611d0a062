// The whole plant, which is the state that all connections share.
import ./wind { Wind }

pub type Plant { pub wind: Wind }

pub fn Plant.new() -> Plant { Plant { wind: Wind.calm() } }
