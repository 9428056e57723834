// The box of voxels that a run bakes, and how --box spells it.
import ./level { Point }

// The coordinates from `first` to `last` on one axis. Both ends are included.
pub data Span { first: Size, last: Size }

pub data VoxelBox { x: Span, y: Span, z: Span }

// No level reaches this far.
const whole_axis = Span { first: 0, last: 1 << 56 }

pub const everywhere = VoxelBox { x: whole_axis, y: whole_axis, z: whole_axis }

// Where a loop over the span's part of a list stops, so that a huge span costs nothing.
pub fn Span.end_within(self, size: Size) -> Int { min(@last + 1, size) }

pub VoxelBox is Shown {
  fn text(self) -> Text {
    "{@x.first},{@y.first},{@z.first},{@x.last},{@y.last},{@z.last}"
  }
}

pub VoxelBox is FromText {
  misfit = "must be X0,Y0,Z0,X1,Y1,Z1, of one to nine digits each, with the lowest voxel first"

  fn read(text: Str) -> VoxelBox? { parse(text) }
}

const max_digits = 9

// The text is the lowest voxel's x, y and z, and then the highest one's.
pub fn parse(text: Str) -> VoxelBox? {
  spec parts = text.split(',').list()
  claim (result is not none) == is_box(parts)
  claim if result is some(box) {
    [box.x.first, box.y.first, box.z.first, box.x.last, box.y.last, box.z.last]
      == parts.map(digits => value_of_digits(digits, 10))
  }

  [x0, y0, z0, x1, y1, z1] = text.split(',').list() else return none
  VoxelBox { x: try parse_span(x0, x1), y: try parse_span(y0, y1), z: try parse_span(z0, z1) }
}

fn parse_span(lowest: Str, highest: Str) -> Span? {
  (first, last) = (try parse_number(lowest), try parse_number(highest))
  if first <= last { Span { first, last } } else { none }
}

fn parse_number(digits: Str) -> Size? {
  claim (result is not none) == is_number(digits)
  claim if result is some(number) { number == value_of_digits(digits, 10) }

  if digits.size > max_digits { return none }
  Size(try digits.parse_digits(10))
}

// The rest of this file says what a box means. It shares no code with the above.

pub spec fn holds(box: VoxelBox, at: Point) -> Bool {
  box.x.first <= at.x <= box.x.last
    and box.y.first <= at.y <= box.y.last
    and box.z.first <= at.z <= box.z.last
}

spec fn is_number(digits: [u8]) -> Bool {
  1 <= digits.size <= 9 and every digit in digits { '0' <= digit <= '9' }
}

// `parts` is what's between the commas.
spec fn is_box(parts: [Str]) -> Bool {
  parts.size == 6 and (every digits in parts { is_number(digits) }) and every axis in 0..3 {
    value_of_digits(parts[axis], 10) <= value_of_digits(parts[axis + 3], 10)
  }
}
