// Reads a table's text back, as an engine's own loader would. It imports none of the program.
import csv
import ./model { Facing, Place }

pub data Row { voxel: Place, facing: Facing, material: u8, values: List<Int>, split: Int }

fn number(cell: Str) -> Int { cell.to_int() else panic("{cell} isn't a number") }

pub fn rows_of(text: Str) -> List<Row> {
  csv.rows(text, ',')[1..].map(cells => {
    [x, y, z, side, material, ao0, ao1, ao2, ao3, split] = cells else panic("a row has ten cells")
    Row {
      voxel: [number(x), number(y), number(z)],
      facing: Facing.from_name(side) else panic("{side} isn't a side"),
      material: material[0],
      values: [number(ao0), number(ao1), number(ao2), number(ao3)],
      split: number(split),
    }
  })
}

// The corners of each triangle, as README.md gives them.
pub fn Row.triangles(self) -> [[Int; 3]; 2] {
  if @split == 0 { [[0, 1, 2], [2, 3, 0]] } else { [[1, 2, 3], [3, 0, 1]] }
}
