// Writes quads as ASCII PLY, with the picture's colors at their vertices.
import ./bake { Face }
import ./level { Palette }
import ./occlusion { Occlusion }
import ./quad { Quad }
import ./shade
import ./side { Corner, triangles }

pub fn write<E>(quads: [Quad], palette: Palette, add: fn([u8]) fails E) {
  add(header(quads.size))
  for quad in quads {
    for corner in 0..4 { add(vertex_line(quad, corner, palette)) }
  }

  for index, quad in quads { add(triangle_lines(quad, 4 * index)) }
}

fn header(quad_count: Size) -> Text {
  """
    ply
    format ascii 1.0
    element vertex {4 * quad_count}
    property float x
    property float y
    property float z
    property uchar red
    property uchar green
    property uchar blue
    property uchar ao
    element face {2 * quad_count}
    property list uchar uint vertex_indices
    end_header

    """
}

fn vertex_line(quad: Quad, corner: Corner, palette: Palette) -> Text {
  claim result == vertex_of(quad, corner, palette)

  (at, value) = (quad.vertex(corner), quad.face.occlusions[corner])
  [red, green, blue] = color(quad.face, value, palette)
  "{at.x} {at.y} {at.z} {red} {green} {blue} {value}\n"
}

fn color(face: Face, value: Occlusion, palette: Palette) -> [u8; 3] {
  shade.to_bytes(shade.lit(shade.base_color(palette, face.material), face.side, value))
}

// `first` is the number of the quad's corner 0.
fn triangle_lines(quad: Quad, first: Int) -> Text {
  claim result == triangles_of(quad, first)

  var text = ""
  for [a, b, c] in triangles(quad.face.split()) {
    text.add("3 {first + a} {first + b} {first + c}\n")
  }

  text
}

// The rest of this file says what a quad's lines have to hold, as README.md does.

spec fn vertex_of(quad: Quad, corner: Corner, palette: Palette) -> [u8] {
  (at, value) = (quad.vertex(corner), quad.face.occlusions[corner])
  rgb = color(quad.face, value, palette)
  three(at.x, at.y, at.z) + " " + three(rgb[0], rgb[1], rgb[2]) + " " + signed_decimal(value) + "\n"
}

spec fn triangles_of(quad: Quad, first: Int) -> [u8] {
  ao = quad.face.occlusions
  if ao[1] + ao[3] < ao[0] + ao[2] {
    triangle(first + 1, first + 2, first + 3) + triangle(first + 3, first, first + 1)
  } else {
    triangle(first, first + 1, first + 2) + triangle(first + 2, first + 3, first)
  }
}

spec fn triangle(a: Int, b: Int, c: Int) -> [u8] { "3 ".bytes + three(a, b, c) + "\n" }

spec fn three(a: Int, b: Int, c: Int) -> [u8] {
  signed_decimal(a) + " " + signed_decimal(b) + " " + signed_decimal(c)
}
