// The rectangles that a mesh is made of.
import ./bake { Face }
import ./level { Point }
import ./side { Corner }

// A face, stretched over that side of every voxel from its own to `last`, which is no lower on any
// axis.
pub data Quad { face: Face, last: Point }

pub fn one_each(faces: [Face]) -> List<Quad> { faces.map(face => Quad { face, last: face.at }) }

pub fn Quad.vertex(self, corner: Corner) -> Point {
  (first, offset) = (@face.at, @face.side.vertex(corner))
  Point {
    x: if offset.x == 0 { first.x } else { @last.x + 1 },
    y: if offset.y == 0 { first.y } else { @last.y + 1 },
    z: if offset.z == 0 { first.z } else { @last.z + 1 },
  }
}
