test "an open top face has its base color" (material: Material) {
  expect lit(base_color(Map(), material), :top, 0) == base_color(Map(), material)
}

test "each step of occlusion is darker than the last" (material: Material, facing: Side) {
  for value in u8(0)..3 {
    lighter = lit(base_color(Map(), material), facing, value)
    darker = lit(base_color(Map(), material), facing, value + 1)
    expect darker.r < lighter.r and darker.g < lighter.g and darker.b < lighter.b
  }
}

// A color as it's saved, with red, green and blue from 0 to 255.
fn levels(color: Rgb) -> List<Int> {
  color.opaque().to_packed().le_bytes()[..3].map(byte => Int(byte))
}

// A difference of a level or two would keep the order, but nobody could see it.
fn is_clearly_brighter(a: Rgb, b: Rgb) -> Bool {
  [0, 1, 2].all(channel => levels(a)[channel] >= levels(b)[channel] + 8)
}

fn materials() -> List<Material> {
  List.filled_by(128, code => code).filter_map(code => Material.of(code))
}

test "tops are brightest, then south and north walls, and then east and west ones" {
  for material in materials() {
    for value in u8(0)..=3 {
      base = base_color(Map(), material)
      expect is_clearly_brighter(lit(base, :top, value), lit(base, :south, value))
      expect is_clearly_brighter(lit(base, :south, value), lit(base, :east, value))
      expect lit(base, :north, value) == lit(base, :south, value)
      expect lit(base, :west, value) == lit(base, :east, value)
    }
  }
}

fn default_levels(material: Material) -> List<Int> { levels(base_color(Map(), material)) }

test "no two uncolored characters have the same color" {
  expect Set.of(materials().map(material => default_levels(material))).size == 92
}

test "characters that follow each other have very different hues" {
  for material in u8('a')..'z' {
    (one, next) = (default_levels(material), default_levels(material + 1))
    expect [0, 1, 2].any(channel => one[channel] > next[channel] + 30)
    expect [0, 1, 2].any(channel => next[channel] > one[channel] + 30)
  }
}

// A level's picture mustn't change color from one release to the next.
test default_levels {
  '#' => [0xd9, 0xd4, 0xca]
  'a' => [0xdd, 0x89, 0xab]
  'b' => [0x7d, 0xba, 0xd8]
  '~' => [0xd3, 0x78, 0xc2]
}

test "a chosen color applies to its own character alone" (
  material: Material,
  other: Material,
  channels: [u8; 3],
) {
  [red, green, blue] = channels.map(byte => u32(byte)) else panic("a color has three channels")
  palette = Map.of_pairs([(material, (red << 16) | (green << 8) | blue)])
  expect levels(base_color(palette, material)) == channels.map(byte => Int(byte))
  expect other == material or base_color(palette, other) == base_color(Map(), other)
}
