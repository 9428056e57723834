// The isometric camera: where points land in the picture, and which faces are drawn in what order.
part sight

import vectors { vec2, vec3 }
import extra/space { Mat3 }
import ./bake { Face }
import ./level { Point }
import ./side { Side }

// A place in the picture, with y running down.
pub type Spot = vectors.Vec2<F64>

// The corner of the level that the camera is above, with the signs of its x and z.
pub table View | x: Int | z: Int {
  se           | 1      | 1
  sw           | -1     | 1
  nw           | -1     | -1
  ne           | 1      | -1
}

// How long a voxel's edge is in the picture.
pub const edge_length = 32.0

pub type Camera { transform: Mat3<F64> }

pub fn Camera.new(view: View) -> Camera {
  // The turn brings the view's corner to the front, and the tilt looks down a cube's long diagonal.
  // That shortens all three axes by the tilt's cosine, which the scale makes up for.
  cos_tilt = F64(2.0 / 3.0).sqrt()
  turn = rotation(vec3(0.0, 1.0, 0.0), vec2(F64(view.z), F64(-view.x)) / F64(2).sqrt())
  tilt = rotation(vec3(1.0, 0.0, 0.0), vec2(cos_tilt, F64(1.0 / 3.0).sqrt()))
  scale = Mat3.from_scale(vec3(1.0, -1.0, 1.0) * (edge_length / cos_tilt))
  Camera { transform: scale.times(tilt).times(turn) }
}

fn rotation(axis: vectors.Vec3<F64>, cos_sin: vectors.Vec2<F64>) -> Mat3<F64> {
  Mat3.from_axis_cos_sin(axis, cos_sin) else panic("the axis is a unit vector")
}

pub fn Camera.project(self, point: Point) -> Spot {
  @transform.apply(vec3(F64(point.x), F64(point.y), F64(point.z))).xy()
}

// A side's four corners in the picture, measured from its voxel's own spot.
pub fn Camera.outline(self, side: Side) -> List<Spot> {
  [0, 1, 2, 3].map(corner => @project(side.vertex(corner)))
}

fn View.nearness(self, point: Point) -> Int { point.x * @x + point.y + point.z * @z }

// Returns the faces to paint, farthest first. Of those that have the very same outline in the
// picture only the nearest is kept, so a picture grows with its area and not the level's volume.
pub fn View.painting_order(self, faces: [Face]) -> List<Face> {
  claim every face in result { faces.has(face) and looks_at_camera(self, face.side) }
  claim every face in faces {
    if looks_at_camera(self, face.side) {
      any other in result { hides(self, other, face) }
    }
  }

  claim every i in 0..result.size {
    every j in 0..i { depth(self, result[j].at) <= depth(self, result[i].at) }
  }

  var nearest = Map<(Int, Int, Side), Face>()
  for done, face in faces {
    invariant every key, kept in nearest {
      faces.has(kept) and looks_at_camera(self, kept.side) and is_keyed_by(self, kept, key)
    }

    invariant every seen in faces[..done] {
      if looks_at_camera(self, seen.side) {
        any _key, kept in nearest { hides(self, kept, seen) }
      }
    }

    if @nearness(face.side.normal) < 0 { continue }
    line_of_sight = (face.at.x - face.at.y * @x, face.at.z - face.at.y * @z, face.side)
    edit kept = nearest.get_or_insert(line_of_sight, face)
    if @nearness(face.at) > @nearness(kept.at) { kept = face }
  }

  // Voxels that are equally near never overlap in the picture, but their edges touch. Painting a
  // voxel's sides in a fixed order keeps a long edge from jogging by the width of a stroke.
  nearest.values().sorted_by(face => (@nearness(face.at), Int(face.side)))
}

// The rest of this file says what the picture has to show. It goes by the views' and the sides'
// names, and shares neither the signs nor the normals with the code above.

// How far east and south a line toward the camera goes while it rises by `rise`.
spec fn eastward(view: View, rise: Int) -> Int {
  if view is :se | :ne { rise } else { -rise }
}

spec fn southward(view: View, rise: Int) -> Int {
  if view is :se | :sw { rise } else { -rise }
}

spec fn looks_at_camera(view: View, side: Side) -> Bool {
  match side {
    :top => true
    :bottom => false
    :east => view is :se | :ne
    :west => view is :sw | :nw
    :south => view is :se | :sw
    :north => view is :ne | :nw
  }
}

spec fn depth(view: View, at: Point) -> Int { eastward(view, at.x) + at.y + southward(view, at.z) }

// Whether `front` has the same outline as `back` in the picture, and is at least as near.
spec fn hides(view: View, front: Face, back: Face) -> Bool {
  rise = front.at.y - back.at.y
  front.side == back.side
    and rise >= 0
    and front.at.x == back.at.x + eastward(view, rise)
    and front.at.z == back.at.z + southward(view, rise)
}

spec fn is_keyed_by(view: View, face: Face, key: (Int, Int, Side)) -> Bool {
  key.0 == face.at.x - eastward(view, face.at.y)
    and key.1 == face.at.z - southward(view, face.at.y)
    and key.2 == face.side
}
