// Which loops a request is for.
must only panic explicitly

// Some of the loops, by index. A span includes both of its ends.
pub type Selection = all | span(first: Size, last: Size)

pub data NoSuchLoop {}

// The indexes from the first of the selected loops to just past the last, in a field of this size.
pub fn Selection.bounds(self, loops: Size) -> (Size, Size) {
  claim if succeeds { result.1 <= loops }

  match self {
    :all => (0, loops)
    :span(first, last) => if last < loops { (first, last + 1) } else { fail NoSuchLoop {} }
  }
}
