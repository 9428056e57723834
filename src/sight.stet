// Proves that painting the faces in the camera's order shows the nearest one at each spot.
part of camera

import ./level { Level }

// Lines of sight are measured in thousandths of a voxel.
const unit = 1000

// A line toward the camera, which is one spot in the picture. It meets the ground at x and z.
pub spec data Sight { view: View, x: Int, z: Int }

// A line that meets a voxel's edge is on the border of two faces, and either may be shown there.
spec fn misses_edges(sight: Sight) -> Bool {
  sight.x.floor_mod(unit) != 0
    and sight.z.floor_mod(unit) != 0
    and (eastward(sight.view, sight.x) - southward(sight.view, sight.z)).floor_mod(unit) != 0
}

// Whether the line is in or on the voxel, where it has risen to `height`.
spec fn touches(sight: Sight, height: Int, voxel: Point) -> Bool {
  0 <= sight.x + eastward(sight.view, height) - unit * voxel.x <= unit
    and 0 <= height - unit * voxel.y <= unit
    and 0 <= sight.z + southward(sight.view, height) - unit * voxel.z <= unit
}

// The height at which the line crosses the plane of a voxel's side. Higher is nearer the camera.
spec fn crossing(sight: Sight, voxel: Point, side: Side) -> Int {
  match side {
    :east => eastward(sight.view, unit * (voxel.x + 1) - sight.x)
    :west => eastward(sight.view, unit * voxel.x - sight.x)
    :top => unit * (voxel.y + 1)
    :bottom => unit * voxel.y
    :south => southward(sight.view, unit * (voxel.z + 1) - sight.z)
    :north => southward(sight.view, unit * voxel.z - sight.z)
  }
}

spec fn covers_spot(face: Face, sight: Sight) -> Bool {
  touches(sight, crossing(sight, face.at, face.side), face.at)
}

// Wherever a line of sight meets a solid voxel, the spot is painted. The face that's painted last
// there is a baked one that looks at the camera, and the voxel isn't in front of it.
pub proof fn nothing_solid_is_in_front_of_what_is_shown(
  level: Level,
  sight: Sight,
  voxel: Point,
  height: Int,
) {
  require misses_edges(sight), touches(sight, height, voxel)
  require bake.solid(level, voxel.x, voxel.y, voxel.z)

  spec faces = bake.faces(level)
  spec painted = sight.view.painting_order(faces)
  claim painted.last_where(face => covers_spot(face, sight)) is some(shown)
    and bake.is_baked(level, shown)
    and looks_at_camera(sight.view, shown.side)
    and crossing(sight, shown.at, shown.side) >= height

  a_line_comes_out(level, faces, sight, voxel, height)
  if faces.first_where(face => is_way_out(face, sight, height)) is some(face) {
    no_face_is_in_front_of_what_is_shown(faces, sight, face)
  }
}

// A box's cut is open, so a solid voxel may be in front of what's shown there. But of whichever
// faces are given, the one that's painted last at a spot is the nearest that looks at the camera.
pub proof fn no_face_is_in_front_of_what_is_shown(faces: [Face], sight: Sight, face: Face) {
  require misses_edges(sight), faces.has(face)
  require looks_at_camera(sight.view, face.side), covers_spot(face, sight)

  spec painted = sight.view.painting_order(faces)
  spec height = crossing(sight, face.at, face.side)
  claim painted.last_where(other => covers_spot(other, sight)) is some(shown)
    and faces.has(shown)
    and looks_at_camera(sight.view, shown.side)
    and crossing(sight, shown.at, shown.side) >= height

  if painted.first_where(other => hides(sight.view, other, face)) is some(kept) {
    a_hidden_face_is_covered(sight, kept, face, height)
    if painted.last_where(other => covers_spot(other, sight)) is some(shown) {
      // The faces are sorted by depth, and `shown` is painted no earlier than `kept`.
      prove depth(sight.view, kept.at) <= depth(sight.view, shown.at)
      a_nearer_voxel_has_the_nearer_face(sight, shown, kept)
    }
  }
}

spec fn is_way_out(face: Face, sight: Sight, height: Int) -> Bool {
  looks_at_camera(sight.view, face.side)
    and covers_spot(face, sight)
    and crossing(sight, face.at, face.side) >= height
}

// The side by which a line that goes through a voxel leaves it.
spec fn exit_side(sight: Sight, voxel: Point) -> Side {
  across = if sight.view is :se | :ne { Side.east } else { Side.west }
  along = if sight.view is :se | :sw { Side.south } else { Side.north }
  wall = if crossing(sight, voxel, across) < crossing(sight, voxel, along) { across } else { along }
  if crossing(sight, voxel, wall) < crossing(sight, voxel, :top) { wall } else { :top }
}

spec fn exit_height(sight: Sight, voxel: Point) -> Int {
  crossing(sight, voxel, exit_side(sight, voxel))
}

// Followed from a solid voxel toward the camera, a line reaches air through a baked face.
proof fn a_line_comes_out(level: Level, faces: [Face], sight: Sight, voxel: Point, height: Int) {
  require every at: Point {
    every side: Side {
      if bake.is_exposed(level, at, side) { bake.copies(faces, at, side) == 1 }
    }
  }

  require misses_edges(sight), touches(sight, height, voxel)
  require bake.solid(level, voxel.x, voxel.y, voxel.z)
  decreases unit * level.layers.size - exit_height(sight, voxel)

  claim any face in faces { is_way_out(face, sight, height) }

  side = exit_side(sight, voxel)
  if bake.is_exposed(level, voxel, side) {
    prove bake.copies(faces, voxel, side) == 1
    prove any face in faces { face.at == voxel and face.side == side }
  } else {
    a_line_comes_out(level, faces, sight, voxel.plus(side.normal), exit_height(sight, voxel))
  }
}

proof fn a_hidden_face_is_covered(sight: Sight, front: Face, back: Face, height: Int) {
  require hides(sight.view, front, back), is_way_out(back, sight, height)

  claim is_way_out(front, sight, height)
}

proof fn a_nearer_voxel_has_the_nearer_face(sight: Sight, near: Face, far: Face) {
  require misses_edges(sight), covers_spot(near, sight), covers_spot(far, sight)
  require looks_at_camera(sight.view, near.side), looks_at_camera(sight.view, far.side)
  require depth(sight.view, far.at) <= depth(sight.view, near.at)

  claim crossing(sight, far.at, far.side) <= crossing(sight, near.at, near.side)
}
