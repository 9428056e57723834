// A plain model of the mesh, which starts from the table's text as an engine's own loader would. Of
// the program, it uses only the color of a lit corner, through the picture's model.
import csv
import ./model { Facing, Place, plus }
import ./pixels

// A row of the table.
data Row { voxel: Place, facing: Facing, material: u8, values: List<Int>, split: Int }

// A quad's first row, and where its four corners are.
data Patch { row: Row, corners: List<Place> }

fn rows_of(text: Str) -> List<Row> {
  csv.rows(text, ',')[1..].map(cells => {
    numbers = cells.map(cell => cell.to_int() else 0)
    Row {
      voxel: [numbers[0], numbers[1], numbers[2]],
      facing: Facing.from_name(cells[3]) else panic("{cells[3]} isn't a side"),
      material: cells[4][0],
      values: numbers[5..9],
      split: numbers[9],
    }
  })
}

pub fn header(vertices: Int, triangles: Int) -> Text {
  "ply\nformat ascii 1.0\nelement vertex {vertices}\n"
    + "property float x\nproperty float y\nproperty float z\n"
    + "property uchar red\nproperty uchar green\nproperty uchar blue\nproperty uchar ao\n"
    + "element face {triangles}\nproperty list uchar uint vertex_indices\nend_header\n"
}

fn ply(patches: [Patch], colors: Map<u8, u32>) -> Text {
  var vertices = List<Text>(), triangles = List<Text>()
  for Patch { row, corners } in patches {
    shades = pixels.shades(colors, row.material, row.facing.name)
    order = if row.split == 0 { [[0, 1, 2], [2, 3, 0]] } else { [[1, 2, 3], [3, 0, 1]] }
    for triangle in order {
      triangles.push("3 " + triangle.map(corner => "{vertices.size + corner}").join(" ") + "\n")
    }

    for corner, [x, y, z] in corners {
      (value, color) = shades[row.values[corner]]
      vertices.push("{x} {y} {z} {color.x} {color.y} {color.z} {value}\n")
    }
  }

  header(vertices.size, triangles.size) + vertices.join("") + triangles.join("")
}

pub fn of_table(text: Str, colors: Map<u8, u32>) -> Text {
  patches = rows_of(text)
    .map(row => Patch { row, corners: row.facing.corners.map(offset => plus(row.voxel, offset)) })

  ply(patches, colors)
}
