test "x runs along a row, z down the rows, and y up the layers" {
  level = parse("ab\nc.\n\nd.\n..\n")
  expect level.material_at(Point { x: 0, y: 0, z: 0 }) == 'a'
  expect level.material_at(Point { x: 1, y: 0, z: 0 }) == 'b'
  expect level.material_at(Point { x: 0, y: 0, z: 1 }) == 'c'
  expect level.material_at(Point { x: 0, y: 1, z: 0 }) == 'd'
  expect level.material_at(Point { x: 1, y: 0, z: 1 }) is none
}

test "all that's beyond the written voxels is air" (at: Point) {
  expect parse("#").is_solid(at) == (at == Point { x: 0, y: 0, z: 0 })
}

test "comments, line endings and extra blank space change nothing" {
  plain = parse("##\n#\n\n#")
  expect parse("\u{feff}// A step.\r\n\r\n##  \r\n// Mid-layer.\r\n#\r\n \r\n\r\n#\r\n\r\n")
    == plain
}

test "a layer of air keeps its height" {
  expect parse("#\n\n.\n\n#").is_solid(Point { x: 0, y: 2, z: 0 })
}

test "a text with no row is refused, unless it has another mistake" {
  text = each("", "\n \t\r\n", "\u{feff}", "// #\n", "b = #123456\n\n")
  expect parse(text) fails NoRows {}
  expect parse(text + "b = red") fails Mistake { problem: :bad_color, .. }
  expect parse(text + ".").layers == parse(".").layers
}

expect parse("##\n# #") fails Mistake { line: 2, column: 2, problem: :space }
expect parse("\t#") fails Mistake { line: 1, column: 1, problem: :space }
expect parse("##// wall") fails Mistake { line: 1, column: 3, problem: :slash }
expect parse("#\n\n.█") fails Mistake { line: 3, column: 2, problem: :not_printable }
expect parse("#\n##\r##") fails Mistake { line: 2, column: 3, problem: :lone_cr }
expect parse("b = #123456\rb") fails Mistake { line: 1, column: 12, problem: :lone_cr }
expect parse("// é\r#") fails Mistake { line: 1, column: 5, problem: :lone_cr }

test "a color can be given anywhere, and isn't a row" {
  level = parse("# = #0A80ff\n#=\n= = #000001\n==")
  expect level.palette == Map.of_pairs([('#', 0x0a80ff), ('=', 1)])
  expect level.layers == parse("#=\n==").layers
}

test "a color that's written wrongly is refused" {
  line = each("b = red", "b = #abc", "b = #12345g", "b = #-12345", "ab = #123456", ". = #123456")
  expect parse(line) fails Mistake { line: 1, column: 1, problem: :bad_color }
}

expect parse("b=#c9694a") fails Mistake { line: 1, column: 1, problem: :bad_color }
expect parse("#=#######").layers[0][0].size == 9

expect parse("b = #123456\nb = #654321") fails Mistake {
  line: 2,
  column: 1,
  problem: :second_color,
}

test "a level reads back as it was written" (drawn: List<List<Row>>) {
  layers = drawn.map(rows => rows.filter(row => row.size > 0)).filter(rows => rows.size > 0)
  var text = ""
  for rows in layers {
    for row in rows {
      for cell in row { text.push_char(Char(cell else '.')) }
      text.add("\n")
    }

    text.add("\n")
  }

  if layers.is_empty() {
    expect parse(text) fails NoRows {}
  } else {
    expect parse(text).layers == layers
  }
}

test "a mistake names a line that's there" (text: Text) {
  _ = parse(text) catch e {
    if e is Mistake(mistake) {
      expect 1 <= mistake.column <= text.lines()[mistake.line - 1].size
    }
  }
}
