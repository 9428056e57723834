import ./camera { Camera, View }

test "an open top face has its base color" (material: Material) {
  expect lit(base_color(Map(), material), :top, 0) == base_color(Map(), material)
}

test "each step of occlusion is darker than the last" (material: Material, facing: Side) {
  for value in u8(0)..3 {
    lighter = lit(base_color(Map(), material), facing, value)
    darker = lit(base_color(Map(), material), facing, value + 1)
    expect darker.r < lighter.r and darker.g < lighter.g and darker.b < lighter.b
  }
}

test "a ramp gives each vertex its own value" (view: View, facing: Side, values: [Occlusion; 3]) {
  outline = Camera(view).outline(facing)
  triangle = [0, 1, 2].map(i => Vertex { spot: outline[i], occlusion: values[i] })
  found = ramp(triangle[0], triangle[1], triangle[2]) else {
    expect values == [values[0]; 3]
    return
  }

  along = found.occluded - found.open
  for vertex in triangle {
    value = 3.0 * (vertex.spot - found.open).dot(along) / along.length_squared()
    expect (value - F64(vertex.occlusion)).abs() < 1e-9
  }
}
