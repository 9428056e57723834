// The box of voxels that a run bakes, and how --box spells it.

// The coordinates from `first` to `last` on one axis. Both ends are included.
pub data Span { first: Size, last: Size }

pub data Region { x: Span, y: Span, z: Span }

const max_digits = 9

// The text is the lowest voxel's x, y and z, and then the highest one's.
pub fn parse(text: Str) -> Region? {
  [x0, y0, z0, x1, y1, z1] = text.split(',').list() else return none
  Region { x: try parse_span(x0, x1), y: try parse_span(y0, y1), z: try parse_span(z0, z1) }
}

fn parse_span(lowest: Str, highest: Str) -> Span? {
  (first, last) = (try parse_number(lowest), try parse_number(highest))
  if first <= last { Span { first, last } } else { none }
}

fn parse_number(digits: Str) -> Size? {
  if digits.size > max_digits { return none }
  Size(try digits.parse_digits(10))
}
