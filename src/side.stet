// The six sides of a voxel, and where their corners are.
import ./level { Point }
import ./occlusion { Split }

fn xyz(x: Int, y: Int, z: Int) -> Point { Point { x, y, z } }

// Seen from outside, `origin` is a side's bottom left corner, and `right` and `up` are its edges.
pub table Side | normal: Point | origin: Point | right: Point  | up: Point {
  east         | xyz(1, 0, 0)  | xyz(1, 0, 1)  | xyz(0, 0, -1) | xyz(0, 1, 0)
  west         | xyz(-1, 0, 0) | xyz(0, 0, 0)  | xyz(0, 0, 1)  | xyz(0, 1, 0)
  top          | xyz(0, 1, 0)  | xyz(0, 1, 1)  | xyz(1, 0, 0)  | xyz(0, 0, -1)
  bottom       | xyz(0, -1, 0) | xyz(0, 0, 0)  | xyz(1, 0, 0)  | xyz(0, 0, 1)
  south        | xyz(0, 0, 1)  | xyz(0, 0, 1)  | xyz(1, 0, 0)  | xyz(0, 1, 0)
  north        | xyz(0, 0, -1) | xyz(1, 0, 0)  | xyz(-1, 0, 0) | xyz(0, 1, 0)
}

// Corners go counterclockwise from the bottom left, as seen from outside.
pub type Corner = Int where 0 <= it <= 3

pub fn is_right(corner: Corner) -> Bool { corner == 1 or corner == 2 }
pub fn is_upper(corner: Corner) -> Bool { corner >= 2 }

// Where a corner is, measured from the voxel's own point.
pub fn Side.vertex(self, corner: Corner) -> Point {
  along_edge = if is_right(corner) { @origin.plus(@right) } else { @origin }
  if is_upper(corner) { along_edge.plus(@up) } else { along_edge }
}

// Both triangles begin with one end of the split and finish with the other.
pub table triangles(split: Split) -> [[Corner; 3]; 2] {
  :from_0 => [[0, 1, 2], [2, 3, 0]]
  :from_1 => [[1, 2, 3], [3, 0, 1]]
}
