// Writes the baked faces as CSV, for a game engine to load.
import ./bake { Face }
import ./level { Material }
import ./side { Side }

pub fn write<E>(faces: [Face], add: fn([u8]) fails E) {
  add("x,y,z,side,material,ao0,ao1,ao2,ao3,split\n")
  for face in faces { add(row(face)) }
}

fn row(face: Face) -> Text {
  claim result == line_of(face)

  (at, ao) = (face.at, face.occlusions)
  split = match face.split() {
    :from_0 => 0
    :from_1 => 1
  }

  "{at.x},{at.y},{at.z},{face.side.name},{cell(face.material)},{ao[0]},{ao[1]},{ao[2]},{ao[3]},{split}\n"
}

fn cell(material: Material) -> Text {
  match material {
    ',' => `","`
    '"' => `""""`
    else => "{Char(material)}"
  }
}

// The rest of this file says what the table has to hold, as README.md does.

spec fn table_of(faces: [Face]) -> [u8] {
  "x,y,z,side,material,ao0,ao1,ao2,ao3,split\n".bytes + faces.flat_map(face => line_of(face))
}

spec fn line_of(face: Face) -> [u8] {
  ao = face.occlusions
  split = if ao[1] + ao[3] < ao[0] + ao[2] { "1" } else { "0" }
  place = number_cell(face.at.x) + number_cell(face.at.y) + number_cell(face.at.z)
  values = number_cell(ao[0]) + number_cell(ao[1]) + number_cell(ao[2]) + number_cell(ao[3])
  place + side_word(face.side) + "," + quoted_if_needed(face.material) + "," + values + split + "\n"
}

spec fn number_cell(value: Int) -> [u8] { signed_decimal(value) + "," }

spec fn side_word(side: Side) -> [u8] {
  match side {
    :east => "east"
    :west => "west"
    :top => "top"
    :bottom => "bottom"
    :south => "south"
    :north => "north"
  }
}

spec fn quoted_if_needed(byte: u8) -> [u8] {
  if byte == '"' { ['"', byte, byte, '"'] } else if byte == ',' { ['"', byte, '"'] } else { [byte] }
}

// A claim on `write` can't speak of its callback, so this collects all that it passes on.
pub fn collected(faces: [Face]) -> List<u8> {
  claim result == table_of(faces)

  var bytes = List<u8>()
  write(faces, piece => bytes.extend(piece))
  bytes
}
