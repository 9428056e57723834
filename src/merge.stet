// Joins faces that look alike into rectangles. It works on the faces alone, and has no grid, so the
// air in a level costs nothing.
import ./bake { Face }
import ./level { Point }
import ./quad { Quad, are_tiling_of, covers, is_flat, lies_on, times_covered }
import ./side { Side }

const along_x = Point { x: 1, y: 0, z: 0 }
const along_y = Point { x: 0, y: 1, z: 0 }
const along_z = Point { x: 0, y: 0, z: 1 }

// The way that a rectangle grows first, and then second.
table directions(side: Side) -> [Point; 2] {
  :top or :bottom  => [along_x, along_z]
  :south or :north => [along_x, along_y]
  :east or :west   => [along_z, along_y]
}

pub fn rectangles(faces: [Face]) -> List<Quad> {
  proved require bake.is_in_order(faces)

  claim are_tiling_of(result, faces)

  var is_taken = List.filled(faces.size, false), found = List<Quad>()
  for index, face in faces {
    invariant is_taken.size == faces.size, every i in 0..index { is_taken[i] }
    invariant every i in 0..faces.size {
      times_covered(found, faces[i].at, faces[i].side) == if is_taken[i] { 1 } else { 0 }
    }

    if is_taken[index] { continue }
    is_taken[index] = true
    var rectangle = Quad { face, last: face.at }
    [first, second] = directions(face.side)
    grow(edit rectangle, first, faces, edit is_taken)
    grow(edit rectangle, second, faces, edit is_taken)
    found.push(rectangle)
  }

  found
}

fn grow(edit rectangle: Quad, direction: Point, faces: [Face], edit is_taken: List<Bool>) {
  proved require bake.is_in_order(faces), is_taken.size == faces.size
  proved require directions(rectangle.face.side).has(direction)
  proved require is_flat(rectangle), lies_on(rectangle, faces)

  claim rectangle.face == old rectangle.face and is_flat(rectangle) and lies_on(rectangle, faces)
  claim has_taken_its_gain(faces, old rectangle, rectangle, old is_taken, is_taken)

  loop {
    line = next_line(rectangle, direction)
    members = free_faces(line, faces, is_taken) else return
    mark(edit is_taken, members)
    rectangle.last = line.last
  }
}

fn mark(edit is_taken: List<Bool>, members: [Int]) {
  claim is_taken.size == old is_taken.size
  claim every i in 0..is_taken.size { is_taken[i] == ((old is_taken)[i] or members.has(i)) }

  for index in members { is_taken[index] = true }
}

// What a rectangle would gain by growing one step.
fn next_line(rectangle: Quad, direction: Point) -> Quad {
  (first, last) = (rectangle.face.at, rectangle.last.plus(direction))
  at = Point {
    x: if direction.x == 0 { first.x } else { last.x },
    y: if direction.y == 0 { first.y } else { last.y },
    z: if direction.z == 0 { first.z } else { last.z },
  }

  Quad { face: Face { ..rectangle.face, at }, last }
}

// The positions of a line's faces, or none if any is missing, looks different or is taken.
fn free_faces(line: Quad, faces: [Face], is_taken: [Bool]) -> List<Int>? {
  proved require bake.is_in_order(faces), is_taken.size == faces.size

  claim if result is some(members) {
    lies_on(line, faces) and every i in 0..faces.size {
      members.has(i) == covers(line, faces[i].at, faces[i].side)
        and not (members.has(i) and is_taken[i])
    }
  }

  var members = List<Int>()
  for y in line.face.at.y..line.last.y + 1 {
    for z in line.face.at.z..line.last.z + 1 {
      for x in line.face.at.x..line.last.x + 1 {
        invariant are_free_before(line, faces, is_taken, members, x, y, z)

        index = try position_of(faces, Face { ..line.face, at: Point { x, y, z } })
        if is_taken[index] { return none }
        members.push(index)
      }
    }
  }

  members
}

fn position_of(faces: [Face], wanted: Face) -> Int? {
  proved require bake.is_in_order(faces)

  claim (result is not none) == faces.has(wanted)
  claim if result is some(index) { 0 <= index < faces.size and faces[index] == wanted }

  index = faces.partition_point(face => comes_before(face, wanted))
  if index < faces.size and faces[index] == wanted { index } else { none }
}

fn comes_before(a: Face, b: Face) -> Bool {
  (a.at.y, a.at.z, a.at.x, Int(a.side)) < (b.at.y, b.at.z, b.at.x, Int(b.side))
}

// The rectangle lost no face, and those that it gained were free and are the only ones newly taken.
spec fn has_taken_its_gain(
  faces: [Face],
  before: Quad,
  after: Quad,
  was_taken: [Bool],
  is_taken: [Bool],
) -> Bool {
  was_taken.size == faces.size
    and is_taken.size == faces.size
    and covers(after, before.last, before.face.side)
    and every i in 0..faces.size {
      (at, side) = (faces[i].at, faces[i].side)
      if covers(after, at, side) and not covers(before, at, side) {
        is_taken[i] and not was_taken[i]
      } else {
        is_taken[i] == was_taken[i]
      }
    }
}

spec fn are_free_before(
  line: Quad,
  faces: [Face],
  is_taken: [Bool],
  members: [Int],
  x: Int,
  y: Int,
  z: Int,
) -> Bool {
  is_taken.size == faces.size
    and (every at: Point {
      if covers(line, at, line.face.side) and bake.is_before(at, x, y, z) {
        faces.has(Face { ..line.face, at })
      }
    })
    and every i in 0..faces.size {
      members.has(i)
          == (covers(line, faces[i].at, faces[i].side) and bake.is_before(faces[i].at, x, y, z))
        and not (members.has(i) and is_taken[i])
    }
}
