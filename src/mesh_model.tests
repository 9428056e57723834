// A plain model of the mesh, which starts from the table's text. Of the program, it uses only the
// color of a lit corner.
import ./lit_colors
import ./model { Facing, Place, plus }
import ./table_reader { Row, rows_of }

// A quad's first row, and where its four corners are.
data Patch { row: Row, corners: List<Place> }

pub fn header(vertices: Int, triangles: Int) -> Text {
  "ply\nformat ascii 1.0\nelement vertex {vertices}\n"
    + "property float x\nproperty float y\nproperty float z\n"
    + "property uchar red\nproperty uchar green\nproperty uchar blue\nproperty uchar ao\n"
    + "element face {triangles}\nproperty list uchar uint vertex_indices\nend_header\n"
}

fn ply(patches: [Patch], colors: Map<u8, u32>) -> Text {
  var vertices = List<Text>(), triangles = List<Text>()
  for Patch { row, corners } in patches {
    shades = lit_colors.shades(colors, row)
    for triangle in row.triangles() {
      triangles.push("3 " + triangle.map(corner => "{vertices.size + corner}").join(" ") + "\n")
    }

    for corner, [x, y, z] in corners {
      value = row.values[corner]
      [red, green, blue] = shades[value]
      vertices.push("{x} {y} {z} {red} {green} {blue} {value}\n")
    }
  }

  header(vertices.size, triangles.size) + vertices.join("") + triangles.join("")
}

pub fn of_table(text: Str, colors: Map<u8, u32>) -> Text {
  patches = rows_of(text)
    .map(row => Patch { row, corners: row.facing.corners.map(offset => plus(row.voxel, offset)) })

  ply(patches, colors)
}

// The axes that a rectangle grows along, first and second, as NOTES.md gives them. x is 0 and z
// is 2.
table axes(facing: Facing) -> (Int, Int) {
  :top or :bottom  => (0, 2)
  :south or :north => (0, 1)
  :east or :west   => (2, 1)
}

// The face that's this many steps from a row's, in its first direction and its second.
fn Row.key(self, first_steps: Int, second_steps: Int) -> (Place, Facing) {
  (first, second) = axes(@facing)
  var voxel = copy @voxel
  voxel[first] += first_steps
  voxel[second] += second_steps
  (voxel, @facing)
}

fn Row.joins(self, other: Row?) -> Bool {
  other is some(row) and row.material == @material and row.values == @values
}

pub fn merged(text: Str, colors: Map<u8, u32>) -> Text {
  rows = rows_of(text)
  var free = Map.of(rows, row => (row.key(0, 0), row)), patches = List<Patch>()
  for row in rows {
    if not free.has(row.key(0, 0)) { continue }
    var length = 1, lines = 1
    while row.joins(free.get(row.key(length, 0))) { length += 1 }
    while List.filled_by(length, i => row.key(i, lines)).all(key => row.joins(free.get(key))) {
      lines += 1
    }

    for line in 0..lines {
      for i in 0..length { _ = free.swap_remove(row.key(i, line)) }
    }

    (first, second) = axes(row.facing)
    corners = row.facing.corners.map(offset => {
      plus(row.key(offset[first] * (length - 1), offset[second] * (lines - 1)).0, offset)
    })

    patches.push(Patch { row, corners })
  }

  ply(patches, colors)
}
