// Quantities that several parts of the plant use. Each range is checked where a number comes in.

pub type LoopCount = Int where 1 <= it <= 1_000
pub type Percent = Int where 0 <= it <= 100
