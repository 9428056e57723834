// A voxel level, and the text that it's written in.
part level_format

// A place in the grid, or a step through it. x is east, y is up and z is south. The voxel at a
// point fills the cube from there to one more on each axis.
pub data Point { x: Int, y: Int, z: Int }

pub fn Point.plus(self, step: Point) -> Point {
  Point { x: @x + step.x, y: @y + step.y, z: @z + step.z }
}

pub fn Point.minus(self, step: Point) -> Point {
  Point { x: @x - step.x, y: @y - step.y, z: @z - step.z }
}

// The character that a solid voxel is written with. A slash is kept for comments.
pub type Material = u8 where '!' <= it <= '~' and it != '.' and it != '/'

// A cell that's none is air.
pub type Row = List<Material?>

// The base colors that a level chooses for its materials, as 0xrrggbb.
pub type Palette = Map<Material, u32>

// `layers` is indexed by y, z and x. Rows and layers keep the size they were written with, and all
// that lies beyond them is air.
pub data Level { layers: List<List<Row>>, palette: Palette = Map() }

pub fn Level.material_at(self, at: Point) -> Material? {
  layer = try @layers.get(at.y)
  row = try layer.get(at.z)
  try row.get(at.x)
}

pub fn Level.is_solid(self, at: Point) -> Bool { @material_at(at) is not none }

pub table Problem | message: Str {
  space           | "a row can't have spaces, so write . for air"
  slash           | "a slash isn't a voxel, and a comment needs a line of its own"
  not_printable   | "a voxel has to be a printable ASCII character"
  lone_cr         | "a line has to end with LF or CR LF, and not CR alone"
  bad_color       | "a color is written as in b = #c9694a"
  second_color    | "this voxel already has a color"
}

// Both numbers start at 1.
pub data Mistake { line: Int, column: Int, problem: Problem }

// The one mistake that has no place in the text.
pub data NoRows {}

// Layers are written from the bottom up, with blank lines between them.
pub fn parse(text: Str) -> Level {
  claim succeeds == (has_no_mistake(text.lines()) and has_row(text.lines()))
  claim if succeeds { is_written_as(result, text.lines()) }

  // What a failed generator leaves is never taken for a level.
  claim if succeeds { result.layers.size > 0 }

  var layers = List<List<Row>>(), layer = List<Row>(), palette = Palette()
  lines = text.lines()
  for index, written in lines {
    invariant has_no_mistake(lines[..index])
    invariant has_colors_of(palette, lines[..index])
    invariant are_paragraphs_of(layers, layer, lines[..index])

    line = written.trim_end()
    refuse_lone_cr(line, index + 1)
    if line.starts_with("//") { continue }
    if is_meant_as_color(line) {
      parse_color(edit palette, line, index + 1)
    } else if not line.is_empty() {
      layer.push(parse_row(line, index + 1))
    } else if not layer.is_empty() {
      layers.push(replace(edit layer, []))
    }
  }

  if not layer.is_empty() { layers.push(layer) }
  if layers.is_empty() { fail NoRows {} }
  Level { layers, palette }
}

// An editor shows what follows a CR as a new line, so a comment mustn't swallow it.
fn refuse_lone_cr(line: Str, line_number: Int) {
  if line.cut('\r') is (before, some(_)) {
    fail Mistake { line: line_number, column: before.char_count() + 1, problem: :lone_cr }
  }
}

// A color that lacks its spaces is refused, since as a row it would quietly shift the whole layer.
fn is_meant_as_color(line: Str) -> Bool {
  claim result == looks_like_color(line)

  if line.contains(" = ") { return true }
  line.size == "b=#c9694a".size and color_entry(line.replace("=#", " = #")) is not none
}

fn parse_color(edit palette: Palette, line: Str, line_number: Int) {
  (material, color) = color_entry(line)
    else fail Mistake { line: line_number, column: 1, problem: :bad_color }
  if palette.has(material) {
    fail Mistake { line: line_number, column: 1, problem: :second_color }
  }

  palette[material] = color
}

fn color_entry(line: Str) -> (Material, u32)? {
  claim (result is not none) == is_color(line)
  claim if result is some((material, color)) {
    material == line[0] and color == value_of_digits(line.bytes[5..], 16)
  }

  (name, some(digits)) = line.cut_text(" = #") else return none
  if name.size != 1 or digits.size != 6 { return none }
  (try Material.of(name[0]), u32(try digits.parse_digits(16)))
}

fn parse_row(line: Str, line_number: Int) -> Row {
  claim succeeds == is_row(line)
  claim if succeeds { result == cells(line) }

  var row = Row()
  for index, byte in line.bytes {
    material = Material.of(byte)
    if material is none and byte != '.' {
      fail Mistake { line: line_number, column: index + 1, problem: why_not_a_voxel(byte) }
    }

    row.push(material)
  }

  row
}

table why_not_a_voxel(byte: u8) -> Problem {
  ' ' or '\t' => :space
  '/'         => :slash
  else        => :not_printable
}
