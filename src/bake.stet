// Finds the faces of a level that have air in front of them, and bakes their corners.
import ./level { Level, Material, Point }
import ./occlusion { Occlusions, Occlusion, Split }
import ./side { Corner, Side, is_right, is_upper }
import ./voxel_box { VoxelBox, holds }

pub data Face { at: Point, side: Side, material: Material, occlusions: Occlusions }

// The split is worked out from the values each time, so that it can't disagree with them.
pub fn Face.split(self) -> Split {
  claim (result == :from_0) == (@occlusions[0] + @occlusions[2] <= @occlusions[1] + @occlusions[3])

  occlusion.split(@occlusions)
}

// The box only chooses the voxels. Their neighbors come from the whole level, or boxes would have
// walls between them, and shadows that jump at their borders.
pub fn faces(level: Level, box: VoxelBox = voxel_box.everywhere) -> List<Face> {
  claim is_in_order(result)
  claim every face in result { holds(box, face.at) and is_baked(level, face) }
  claim every at: Point {
    every side: Side {
      copies(result, at, side) == if holds(box, at) and is_exposed(level, at, side) { 1 } else { 0 }
    }
  }

  var found = List<Face>()
  for y in box.y.first..box.y.end_within(level.layers.size) {
    invariant is_done_before(level, box, found, 0, y, 0)

    layer = level.layers[y]
    for z in box.z.first..box.z.end_within(layer.size) {
      invariant is_in_order(found), every face in found { is_before(face.at, 0, y, z) }

      for x in box.x.first..box.x.end_within(layer[z].size) {
        invariant is_done_before(level, box, found, x, y, z)

        found.append(voxel_faces(level, Point { x, y, z }))
      }
    }
  }

  found
}

fn voxel_faces(level: Level, at: Point) -> List<Face> {
  claim is_in_order(result)
  claim every face in result { face.at == at and is_baked(level, face) }
  claim every side: Side {
    copies(result, at, side) == if is_exposed(level, at, side) { 1 } else { 0 }
  }

  var found = List<Face>()
  for done, side in Side.all {
    invariant is_in_order(found), every face in found { face.at == at and rank(face.side) < done }
    invariant every other: Side {
      copies(found, at, other)
        == if Int(other) < done and is_exposed(level, at, other) { 1 } else { 0 }
    }

    if face_at(level, at, side) is some(face) { found.push(face) }
  }

  found
}

fn face_at(level: Level, at: Point, side: Side) -> Face? {
  claim (result is not none) == is_exposed(level, at, side)
  claim if result is some(face) {
    face.at == at and face.side == side and is_baked(level, face)
  }

  material = try level.material_at(at)
  if level.is_solid(at.plus(side.normal)) { return none }

  occlusions: Occlusions = [
    corner_occlusion(level, at, side, 0),
    corner_occlusion(level, at, side, 1),
    corner_occlusion(level, at, side, 2),
    corner_occlusion(level, at, side, 3),
  ]
  Face { at, side, material, occlusions }
}

// A corner's neighbors are in the layer in front of the face, and not in the voxel's own.
fn corner_occlusion(level: Level, at: Point, side: Side, corner: Corner) -> Occlusion {
  claim result == expected_occlusion(level, at, side, corner)

  front = at.plus(side.normal)
  first = step(front, side.right, is_right(corner))
  second = step(front, side.up, is_upper(corner))
  diagonal = step(first, side.up, is_upper(corner))
  occlusion.of_corner(level.is_solid(first), level.is_solid(second), level.is_solid(diagonal))
}

fn step(from: Point, edge: Point, is_forward: Bool) -> Point {
  if is_forward { from.plus(edge) } else { from.minus(edge) }
}

// The rest of this file says what the bake has to give. It finds a corner's neighbors from where
// the vertex is, and shares neither the edges nor the cell lookup with the code above.

pub spec fn solid(level: Level, x: Int, y: Int, z: Int) -> Bool {
  0 <= y < level.layers.size
    and 0 <= z < level.layers[y].size
    and 0 <= x < level.layers[y][z].size
    and level.layers[y][z][x] is not none
}

pub spec fn is_exposed(level: Level, at: Point, side: Side) -> Bool {
  solid(level, at.x, at.y, at.z)
    and not solid(level, at.x + side.normal.x, at.y + side.normal.y, at.z + side.normal.z)
}

spec fn score(first_side: Bool, second_side: Bool, diagonal: Bool) -> Int {
  if first_side and second_side { return 3 }
  (if first_side { 1 } else { 0 })
    + (if second_side { 1 } else { 0 })
    + (if diagonal { 1 } else { 0 })
}

spec fn expected_occlusion(level: Level, at: Point, side: Side, corner: Corner) -> Int {
  // The air in front of the face, and on each axis the other cell that touches the vertex.
  (x, y, z) = (at.x + side.normal.x, at.y + side.normal.y, at.z + side.normal.z)
  vertex = side.vertex(corner)
  other_x = 2 * (at.x + vertex.x) - 1 - x
  other_y = 2 * (at.y + vertex.y) - 1 - y
  other_z = 2 * (at.z + vertex.z) - 1 - z
  match side {
    :east | :west => score(
      solid(level, x, other_y, z),
      solid(level, x, y, other_z),
      solid(level, x, other_y, other_z),
    )
    :top | :bottom => score(
      solid(level, other_x, y, z),
      solid(level, x, y, other_z),
      solid(level, other_x, y, other_z),
    )
    :south | :north => score(
      solid(level, other_x, y, z),
      solid(level, x, other_y, z),
      solid(level, other_x, other_y, z),
    )
  }
}

pub spec fn is_baked(level: Level, face: Face) -> Bool {
  is_exposed(level, face.at, face.side)
    and level.layers[face.at.y][face.at.z][face.at.x] == face.material
    and every corner in 0..4 {
      face.occlusions[corner] == expected_occlusion(level, face.at, face.side, corner)
    }
}

pub spec fn copies(found: [Face], at: Point, side: Side) -> Int {
  found.count(face => face.at == at and face.side == side)
}

pub spec fn is_before(at: Point, x: Int, y: Int, z: Int) -> Bool {
  at.y < y or (at.y == y and (at.z < z or (at.z == z and at.x < x)))
}

spec fn rank(side: Side) -> Int {
  match side {
    :east => 0
    :west => 1
    :top => 2
    :bottom => 3
    :south => 4
    :north => 5
  }
}

// By y, z, x, and then side in README.md's order.
pub spec fn is_in_order(found: [Face]) -> Bool {
  every later in 0..found.size {
    every earlier in 0..later { precedes(found[earlier], found[later]) }
  }
}

spec fn precedes(a: Face, b: Face) -> Bool {
  is_before(a.at, b.at.x, b.at.y, b.at.z) or (a.at == b.at and rank(a.side) < rank(b.side))
}

spec fn is_done_before(level: Level, box: VoxelBox, found: [Face], x: Int, y: Int, z: Int) -> Bool {
  (every face in found { holds(box, face.at) and is_baked(level, face) }) and every at: Point {
    every side: Side {
      copies(found, at, side)
        == if is_before(at, x, y, z) and holds(box, at) and is_exposed(level, at, side) {
          1
        } else {
          0
        }
    }
  }
}

// A box gives the faces that its voxels have in the whole bake, with the same values and order.
pub proof fn a_box_only_leaves_faces_out(level: Level, box: VoxelBox) {
  spec (whole, boxed) = (faces(level), faces(level, box))
  claim boxed == whole.filter(face => holds(box, face.at))

  spec kept = whole.filter(face => holds(box, face.at))
  prove every face in boxed { whole.has(face) }
  prove every face in kept { boxed.has(face) } by { has_every_baked_face(level, boxed, face) }
  same_members_sorted(boxed, kept, (a, b) => precedes(a, b))
}

pub proof fn a_box_around_the_level_changes_nothing(level: Level, box: VoxelBox) {
  require every at: Point {
    if solid(level, at.x, at.y, at.z) { holds(box, at) }
  }

  claim faces(level, box) == faces(level)

  a_box_only_leaves_faces_out(level, box)
}

pub proof fn without_a_box_no_face_is_left_out(level: Level, at: Point, side: Side) {
  claim copies(faces(level), at, side) == if is_exposed(level, at, side) { 1 } else { 0 }
}

proof fn has_every_baked_face(level: Level, found: [Face], face: Face) {
  require every other in found { is_baked(level, other) }
  require is_baked(level, face), copies(found, face.at, face.side) == 1

  claim found.has(face)

  // The face at that place has the same values, since the level alone decides them.
  if found.first_where(other => other.at == face.at and other.side == face.side) is some(other) {
    prove other.occlusions == face.occlusions
  }
}

// Where two faces of one floor or wall share a vertex, they give it the same value.
pub proof fn shadow_never_jumps(level: Level, a: Face, b: Face, of_a: Corner, of_b: Corner) {
  require is_baked(level, a), is_baked(level, b), a.side == b.side
  require a.at.plus(a.side.vertex(of_a)) == b.at.plus(b.side.vertex(of_b))

  claim a.occlusions[of_a] == b.occlusions[of_b]
}
