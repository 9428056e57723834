// Each rectangle on one side, as its first and last voxels.
fn spans(text: Str, facing: Side) -> Text {
  rectangles(bake.faces(level.parse(text)))
    .filter(found => found.face.side == facing)
    .map(found => "{digits(found.face.at)}-{digits(found.last)}")
    .join(" ")
}

fn digits(at: Point) -> Text { "{at.x}{at.y}{at.z}" }

test "a box has one rectangle on each side" {
  expect Side.all.map(facing => spans("###\n###\n\n###\n###", facing))
    == ["200-211", "000-011", "010-211", "000-201", "001-211", "000-210"]
}

test "a rectangle grows in its side's first direction before its second" {
  expect spans("##\n#", each(:top, :bottom)) == "000-100 001-001"
  expect spans("##\n\n#", each(:south, :north)) == "000-100 010-010"
  expect spans("#\n#\n\n#", each(:east, :west)) == "000-001 010-010"
}

test "a rectangle stops at a face that another has" {
  expect spans(".#\n###", :top) == "100-101 001-001 201-201"
}

test "faces don't join across a gap, or with another character" {
  expect spans("#.#", :top) == "000-000 200-200"
  expect spans("a = #94c46c\nb = #94c46c\naab", :top) == "000-100 200-200"
}

test "a shadow is stretched along a wall, and never away from it" {
  expect spans("#####\n#####\n#####\n\n#####", :top) == "001-001 101-301 401-401 002-402 010-410"
}

expect rectangles([]) == []
