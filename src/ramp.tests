import ./camera { Camera, View }
import ./side { Side }

test "a ramp gives each vertex its own value" (view: View, facing: Side, values: [Occlusion; 3]) {
  outline = Camera(view).outline(facing)
  triangle = [0, 1, 2].map(i => Vertex { spot: outline[i], occlusion: values[i] })
  found = of_triangle(triangle[0], triangle[1], triangle[2]) else {
    expect values == [values[0]; 3]
    return
  }

  along = found.occluded - found.open
  for vertex in triangle {
    value = 3.0 * (vertex.spot - found.open).dot(along) / along.length_squared()
    expect (value - F64(vertex.occlusion)).abs() < 1e-9
  }
}
