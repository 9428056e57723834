// The rectangles that a mesh is made of.
part quad_surface

import ./bake { Face }
import ./level { Point }
import ./side { Corner, Side }

// A face, stretched over that side of every voxel from its own to `last`, which is no lower on any
// axis.
pub data Quad { face: Face, last: Point }

pub fn one_each(faces: [Face]) -> List<Quad> {
  proved require bake.is_in_order(faces)

  claim result.size == faces.size
  claim every i in 0..faces.size { result[i].face == faces[i] and result[i].last == faces[i].at }
  claim are_tiling_of(result, faces)

  faces.map(face => Quad { face, last: face.at })
}

pub fn Quad.vertex(self, corner: Corner) -> Point {
  (first, offset) = (@face.at, @face.side.vertex(corner))
  Point {
    x: if offset.x == 0 { first.x } else { @last.x + 1 },
    y: if offset.y == 0 { first.y } else { @last.y + 1 },
    z: if offset.z == 0 { first.z } else { @last.z + 1 },
  }
}

// The rest of this file says what it means for quads to stand for faces.

pub spec fn covers(quad: Quad, at: Point, side: Side) -> Bool {
  side == quad.face.side
    and quad.face.at.x <= at.x <= quad.last.x
    and quad.face.at.y <= at.y <= quad.last.y
    and quad.face.at.z <= at.z <= quad.last.z
}

pub spec fn times_covered(quads: [Quad], at: Point, side: Side) -> Int {
  quads.count(quad => covers(quad, at, side))
}

// It covers at least one face, and all that it covers are in one plane.
pub spec fn is_flat(quad: Quad) -> Bool {
  covers(quad, quad.last, quad.face.side) and match quad.face.side {
    :east | :west => quad.last.x == quad.face.at.x
    :top | :bottom => quad.last.y == quad.face.at.y
    :south | :north => quad.last.z == quad.face.at.z
  }
}

// Wherever the quad lies, there's a face with its character and its four values.
pub spec fn lies_on(quad: Quad, faces: [Face]) -> Bool {
  every at: Point {
    if covers(quad, at, quad.face.side) { faces.has(Face { ..quad.face, at }) }
  }
}

pub spec fn are_tiling_of(quads: [Quad], faces: [Face]) -> Bool {
  (every quad in quads { is_flat(quad) and lies_on(quad, faces) })
    and every face in faces { times_covered(quads, face.at, face.side) == 1 }
}
