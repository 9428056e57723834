// Writes the baked faces as CSV, for a game engine to load.
import ./bake { Face }
import ./level { Material }

pub fn write<E>(faces: [Face], add: fn([u8]) fails E) {
  add("x,y,z,side,material,ao0,ao1,ao2,ao3,split\n")
  for face in faces { add(row(face)) }
}

fn row(face: Face) -> Text {
  (at, ao) = (face.at, face.corners)
  split = match face.split() {
    :from_0 => 0
    :from_1 => 1
  }

  "{at.x},{at.y},{at.z},{face.side.name},{cell(face.material)},{ao[0]},{ao[1]},{ao[2]},{ao[3]},{split}\n"
}

fn cell(material: Material) -> Text {
  match material {
    ',' => `","`
    '"' => `""""`
    else => "{Char(material)}"
  }
}
