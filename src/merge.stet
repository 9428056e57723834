// Joins faces that look alike into rectangles. It works on the faces alone, and has no grid, so the
// air in a level costs nothing.
import ./bake { Face }
import ./level { Point }
import ./quad { Quad }
import ./side { Side }

const along_x = Point { x: 1, y: 0, z: 0 }
const along_y = Point { x: 0, y: 1, z: 0 }
const along_z = Point { x: 0, y: 0, z: 1 }

// The way that a rectangle grows first, and then second.
table directions(side: Side) -> [Point; 2] {
  :top or :bottom  => [along_x, along_z]
  :south or :north => [along_x, along_y]
  :east or :west   => [along_z, along_y]
}

// The faces have to be in the table's order.
pub fn rectangles(faces: [Face]) -> List<Quad> {
  var is_taken = List.filled(faces.size, false), found = List<Quad>()
  for index, face in faces {
    if is_taken[index] { continue }
    is_taken[index] = true
    var rectangle = Quad { face, last: face.at }
    [first, second] = directions(face.side)
    grow(edit rectangle, first, faces, edit is_taken)
    grow(edit rectangle, second, faces, edit is_taken)
    found.push(rectangle)
  }

  found
}

fn grow(edit rectangle: Quad, direction: Point, faces: [Face], edit is_taken: List<Bool>) {
  loop {
    line = next_line(rectangle, direction)
    members = free_faces(line, faces, is_taken) else return
    for index in members { is_taken[index] = true }
    rectangle.last = line.last
  }
}

// What a rectangle would gain by growing one step.
fn next_line(rectangle: Quad, direction: Point) -> Quad {
  (first, last) = (rectangle.face.at, rectangle.last.plus(direction))
  at = Point {
    x: if direction.x == 0 { first.x } else { last.x },
    y: if direction.y == 0 { first.y } else { last.y },
    z: if direction.z == 0 { first.z } else { last.z },
  }

  Quad { face: Face { ..rectangle.face, at }, last }
}

// The positions of a line's faces, or none if any is missing, looks different or is taken.
fn free_faces(line: Quad, faces: [Face], is_taken: [Bool]) -> List<Int>? {
  var members = List<Int>()
  for y in line.face.at.y..line.last.y + 1 {
    for z in line.face.at.z..line.last.z + 1 {
      for x in line.face.at.x..line.last.x + 1 {
        index = try position_of(faces, Face { ..line.face, at: Point { x, y, z } })
        if is_taken[index] { return none }
        members.push(index)
      }
    }
  }

  members
}

fn position_of(faces: [Face], wanted: Face) -> Int? {
  index = faces.partition_point(face => comes_before(face, wanted))
  if index < faces.size and faces[index] == wanted { index } else { none }
}

fn comes_before(a: Face, b: Face) -> Bool {
  (a.at.y, a.at.z, a.at.x, Int(a.side)) < (b.at.y, b.at.z, b.at.x, Int(b.side))
}
