// An engine builds its mesh from this list, which README.md gives too.
table documented_corners(side: Side) -> Str {
  :east   => "101 100 110 111"
  :west   => "000 001 011 010"
  :top    => "011 111 110 010"
  :bottom => "000 100 101 001"
  :south  => "001 101 111 011"
  :north  => "100 000 010 110"
}

test "the corners are in the documented order" {
  side = each(Side.all)
  vertices = [0, 1, 2, 3].map(corner => side.vertex(corner))
  expect vertices.map(p => "{p.x}{p.y}{p.z}").join(" ") == documented_corners(side)
}

test "the corners go counterclockwise, as seen from outside" {
  side = each(Side.all)
  (a, b) = (side.right, side.up)
  expect xyz(a.y * b.z - a.z * b.y, a.z * b.x - a.x * b.z, a.x * b.y - a.y * b.x) == side.normal
}
