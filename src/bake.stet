// Finds the faces of a level that have air in front of them, and bakes their corners.
import ./level { Level, Material, Point }
import ./occlusion { Corners, Occlusion, Split }
import ./side { Corner, Side, is_right, is_upper }

pub data Face { at: Point, side: Side, material: Material, corners: Corners }

// The split is worked out from the corners each time, so that it can't disagree with them.
pub fn Face.split(self) -> Split { occlusion.split(@corners) }

// The faces are ordered by y, z, x and side.
pub fn faces(level: Level) -> List<Face> {
  var found = List<Face>()
  for y, layer in level.layers {
    for z, row in layer {
      for x in 0..row.size {
        for side in Side.all {
          if face_at(level, Point { x, y, z }, side) is some(face) { found.push(face) }
        }
      }
    }
  }

  found
}

fn face_at(level: Level, at: Point, side: Side) -> Face? {
  material = try level.material_at(at)
  if level.is_solid(at.plus(side.normal)) { return none }

  corners: Corners = [
    corner_occlusion(level, at, side, 0),
    corner_occlusion(level, at, side, 1),
    corner_occlusion(level, at, side, 2),
    corner_occlusion(level, at, side, 3),
  ]
  Face { at, side, material, corners }
}

// A corner's neighbors are in the layer in front of the face, and not in the voxel's own.
fn corner_occlusion(level: Level, at: Point, side: Side, corner: Corner) -> Occlusion {
  front = at.plus(side.normal)
  first = step(front, side.right, is_right(corner))
  second = step(front, side.up, is_upper(corner))
  diagonal = step(first, side.up, is_upper(corner))
  occlusion.of_corner(level.is_solid(first), level.is_solid(second), level.is_solid(diagonal))
}

fn step(from: Point, edge: Point, is_forward: Bool) -> Point {
  if is_forward { from.plus(edge) } else { from.minus(edge) }
}
