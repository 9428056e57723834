import ./bake
import ./mesh_model
import ./model

fn mesh_of(text: Str) -> Text {
  grid = level.parse(text)
  var bytes = List<u8>()
  write(quad.one_each(bake.faces(grid)), grid.palette, piece => bytes.extend(piece))
  bytes.into_text() else panic("a mesh is text")
}

test "each row of the table is a quad, with the picture's colors" (seed: u64) {
  drawn = model.drawing(seed, 6)
  expect mesh_of(drawn.text) == mesh_model.of_table(drawn.csv(), drawn.colors)
}

test "an open white bottom has a fifth of a top's light" {
  expect mesh_of("w = #ffffff\nw").contains("\n0 1 0 255 255 255 0\n0 0 0 124 124 124 0\n")
}

test "a level of air gives only the header" {
  expect mesh_of(each(".", "...\n")) == mesh_model.header(0, 0)
}
