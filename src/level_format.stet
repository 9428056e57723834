// Says what a level's text means, as README.md and NOTES.md do. It shares no code with the parser.
part of level

spec fn is_voxel(byte: u8) -> Bool { '!' <= byte <= '~' and byte != '.' and byte != '/' }

spec fn is_row(line: [u8]) -> Bool {
  every byte in line { byte == '.' or is_voxel(byte) }
}

spec fn cells(line: [u8]) -> List<Material?> {
  line.map(byte => if is_voxel(byte) { some(Material(byte)) } else { none })
}

spec fn is_hex(digits: [u8]) -> Bool {
  every digit in digits { digit_of(digit) < 16 }
}

// As in `b = #c9694a`.
spec fn is_color(line: [u8]) -> Bool {
  line.size == 11 and is_voxel(line[0]) and line[1..5] == " = #" and is_hex(line[5..])
}

// As in `b = red` or `b=#c9694a`, too.
spec fn looks_like_color(line: [u8]) -> Bool {
  line.contains(" = ")
    or (line.size == 9 and is_voxel(line[0]) and line[1..3] == "=#" and is_hex(line[3..]))
}

spec type LineKind = comment | color | blank | row

spec fn kind(written: Str) -> LineKind {
  line = written.trim_end()
  if line.starts_with("//") { return :comment }
  if looks_like_color(line) { return :color }
  if line.size == 0 { :blank } else { :row }
}

spec fn gives_color(written: Str, material: u8) -> Bool {
  kind(written) == :color
    and is_color(written.trim_end())
    and written.trim_end().bytes[0] == material
}

spec fn is_valid_line(written: Str) -> Bool {
  not written.trim_end().has('\r') and match kind(written) {
    :comment | :blank => true
    :color => is_color(written.trim_end())
    :row => is_row(written.trim_end())
  }
}

// A text also needs a row to be accepted.
pub spec fn has_no_mistake(lines: [Str]) -> Bool {
  (every line in lines { is_valid_line(line) }) and every later in 0..lines.size {
    every earlier in 0..later {
      every material: u8 {
        not (gives_color(lines[earlier], material) and gives_color(lines[later], material))
      }
    }
  }
}

pub spec fn has_row(lines: [Str]) -> Bool {
  any line in lines { kind(line) == :row }
}

// The rows between one blank line and the next, even where there are none.
spec fn paragraphs(lines: [Str]) -> List<List<List<Material?>>> {
  claim result.size > 0

  last = lines.last() else return [[]]
  before = paragraphs(lines[..lines.size - 1])
  match kind(last) {
    :comment | :color => before
    :blank => before + [[]]
    :row => before[..before.size - 1] + [before[before.size - 1] + [cells(last.trim_end())]]
  }
}

spec fn has_colors_of(palette: Palette, lines: [Str]) -> Bool {
  every material: Material {
    palette.has(material) == (any line in lines { gives_color(line, material) })
      and every line in lines {
        if gives_color(line, material) {
          palette.get(material) is some(color)
            and color == value_of_digits(line.trim_end().bytes[5..], 16)
        }
      }
  }
}

pub spec fn is_written_as(level: Level, lines: [Str]) -> Bool {
  level.layers == paragraphs(lines).filter(rows => rows.size > 0)
    and has_colors_of(level.palette, lines)
}

// Partway through a text, the parser has the layers that have ended and one that's still open.
spec fn are_paragraphs_of(ended: [List<Row>], open: [Row], lines: [Str]) -> Bool {
  all = paragraphs(lines)
  ended == all[..all.size - 1].filter(rows => rows.size > 0) and open == all[all.size - 1]
}
