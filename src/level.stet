// A voxel level, and the text that it's written in.

// A place in the grid, or a step through it. x is east, y is up and z is south. The voxel at a
// point fills the cube from there to one more on each axis.
pub data Point { x: Int, y: Int, z: Int }

pub fn Point.plus(self, step: Point) -> Point {
  Point { x: @x + step.x, y: @y + step.y, z: @z + step.z }
}

pub fn Point.minus(self, step: Point) -> Point {
  Point { x: @x - step.x, y: @y - step.y, z: @z - step.z }
}

// The character that a solid voxel is written with. A slash is kept for comments.
pub type Material = u8 where '!' <= it <= '~' and it != '.' and it != '/'

// A cell that's none is air.
pub type Row = List<Material?>

// It's indexed by y, z and x. Rows and layers keep the size they were written with, and all that
// lies beyond them is air.
pub data Level { layers: List<List<Row>> }

pub fn Level.material_at(self, at: Point) -> Material? {
  layer = try @layers.get(at.y)
  row = try layer.get(at.z)
  try row.get(at.x)
}

pub fn Level.is_solid(self, at: Point) -> Bool { @material_at(at) is not none }

pub table Problem | message: Str {
  space           | "a row can't have spaces, so write . for air"
  slash           | "a slash isn't a voxel, and a comment needs a line of its own"
  not_printable   | "a voxel has to be a printable ASCII character"
}

// Both numbers start at 1.
pub data Mistake { line: Int, column: Int, problem: Problem }

// Layers are written from the bottom up, with blank lines between them.
pub fn parse(text: Str) -> Level {
  var layers = List<List<Row>>(), layer = List<Row>()
  for index, written in text.lines() {
    line = written.trim_end()
    if line.starts_with("//") { continue }
    if not line.is_empty() {
      layer.push(parse_row(line, index + 1))
    } else if not layer.is_empty() {
      layers.push(replace(edit layer, []))
    }
  }

  if not layer.is_empty() { layers.push(layer) }
  Level { layers }
}

fn parse_row(line: Str, line_number: Int) -> Row {
  var row = Row()
  for index, byte in line.bytes {
    material = Material.of(byte)
    if material is none and byte != '.' {
      fail Mistake { line: line_number, column: index + 1, problem: why_not_a_voxel(byte) }
    }

    row.push(material)
  }

  row
}

table why_not_a_voxel(byte: u8) -> Problem {
  ' ' or '\t' => :space
  '/'         => :slash
  else        => :not_printable
}
