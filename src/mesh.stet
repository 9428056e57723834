// Writes quads as ASCII PLY, with the picture's colors at their vertices.
import ./level { Palette }
import ./quad { Quad }
import ./shade
import ./side { Corner, triangles }

pub fn write<E>(quads: [Quad], palette: Palette, add: fn([u8]) fails E) {
  add(header(quads.size))
  for quad in quads {
    for corner in 0..4 { add(vertex_line(quad, corner, palette)) }
  }

  for index, quad in quads {
    for [a, b, c] in triangles(quad.face.split()) {
      add("3 {4 * index + a} {4 * index + b} {4 * index + c}\n")
    }
  }
}

fn header(quad_count: Size) -> Text {
  """
    ply
    format ascii 1.0
    element vertex {4 * quad_count}
    property float x
    property float y
    property float z
    property uchar red
    property uchar green
    property uchar blue
    property uchar ao
    element face {2 * quad_count}
    property list uchar uint vertex_indices
    end_header

    """
}

fn vertex_line(quad: Quad, corner: Corner, palette: Palette) -> Text {
  (face, at) = (quad.face, quad.vertex(corner))
  value = face.corners[corner]
  base = shade.base_color(palette, face.material)
  [red, green, blue] = shade.to_bytes(shade.lit(base, face.side, value))
  "{at.x} {at.y} {at.z} {red} {green} {blue} {value}\n"
}
