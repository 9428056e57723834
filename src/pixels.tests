// Two ways to a picture's pixels: painting its SVG as a viewer would, and drawing the table with a
// depth buffer as an engine would. Of the program, they use only the color of a lit corner.
import vectors { Vec2, Vec3, vec2, vec3 }
import ./lit_colors { shades }
import ./model { Place }
import ./svg_reader { Gradient, attribute, gradient_of, spot_of, spots_of, tags }
import ./table_reader { rows_of }

type Spot = Vec2<F64>

// Red, green and blue, from 0 to 255.
pub type Color = Vec3<F64>

// The background is left out.
pub type Pixels = Map<(Int, Int), Color>

// How far a step east or south moves across the picture, where an edge is 32 long.
const across = 16.0 * F64(3).sqrt()

// A face has 16 pixels. They're spaced so that none has its middle on an edge or a diagonal.
const pixel_size = vec2(across / 4.0, 8.0)

// Calls `visit` for each pixel in a triangle, with its middle and the weights of the vertices.
fn each_pixel(spots: [Spot], visit: fn((Int, Int), Spot, Vec3<F64>)) {
  [a, b, c] = spots else panic("a triangle has three vertices")
  columns = spots.map(spot => whole((spot.x / pixel_size.x).round())).sorted()
  rows = spots.map(spot => whole((spot.y / pixel_size.y).round())).sorted()
  area = (b - a).cross(c - a)
  for column in columns[0]..columns[2] {
    for row in rows[0]..rows[2] {
      at = vec2((F64(column) + 0.5) * pixel_size.x, (F64(row) + 0.5) * pixel_size.y)
      weights = vec3((b - at).cross(c - at), (c - at).cross(a - at), (a - at).cross(b - at)) / area
      if weights.x > 0.0 and weights.y > 0.0 and weights.z > 0.0 {
        visit((column, row), at, weights)
      }
    }
  }
}

fn whole(value: F64) -> Int { value.to_int() else panic("{value} is out of range") }

// `stops` are in order, and the first and last colors go on past them.
fn blend(stops: [(F64, Color)], at: F64) -> Color {
  next = stops.find_where(stop => stop.0 > at) else return stops[stops.size - 1].1
  if next == 0 { return stops[0].1 }
  ((start, from), (end, to)) = (stops[next - 1], stops[next])
  from + (to - from) * ((at - start) / (end - start))
}

// A polygon of a tile. One that has a plain fill has a single stop.
data Shape { spots: List<Spot>, gradient: Gradient?, stops: List<(F64, Color)> }

pub fn color_of(hex: Str) -> Color {
  channels =
    [1, 3, 5].map(at => F64(hex[at..at + 2].parse_digits(16) else panic("{hex} isn't hex")))
  vec3(channels[0], channels[1], channels[2])
}

fn shape_of(group: Str, tag: Str) -> Shape {
  gradient = gradient_of(group, tag)
  stops = if gradient is some(found) { found.stops } else { [(0.0, attribute(tag, "fill"))] }
  Shape { spots: spots_of(tag), gradient, stops: stops.map(((at, hex)) => (at, color_of(hex))) }
}

pub fn of_svg(svg: Str) -> Pixels {
  // An id is shared by the whole file, so a viewer would give a second use of it the first's look.
  ids = svg.split_text(" id='").list()[1..].map(rest => Text(rest.cut('\'').0))
  expect Set.of(ids).size == ids.size

  var tiles = Map<Text, List<Shape>>(), painted = Pixels()
  for rest in svg.split_text("<g id='").list()[1..] {
    group = rest.cut_text("</g>").0
    tiles["#{group.cut('\'').0}"] = tags(group, "polygon").map(tag => shape_of(group, tag))
  }

  for tag in tags(svg, "use") {
    origin = spot_of(tag, "x", "y")
    for shape in tiles[attribute(tag, "href")] {
      each_pixel(shape.spots.map(spot => origin + spot), (pixel, at, _) => {
        offset = shape.gradient?.offset_at(at - origin) else 0.0
        painted[pixel] = blend(shape.stops, offset)
      })
    }
  }

  painted
}

// Returns a vertex's spot in the picture, and how far it is toward the camera.
fn project(vertex: Place, view: Str) -> (Spot, F64) {
  (x, y, z) = (F64(vertex[0]), F64(vertex[1]), F64(vertex[2]))

  // How far it is along the two directions that come toward the camera, on its right and its left.
  (right, left) = match view {
    "se" => (x, z)
    "sw" => (z, -x)
    "nw" => (-x, -z)
    "ne" => (-z, x)
    else => panic("{view} isn't a view")
  }

  (vec2((right - left) * across, (right + left) * 16.0 - y * 32.0), right + left + y)
}

// Draws every row, even those that face away, and keeps what's nearest at each pixel. A box's cut
// leaves the backs of faces in view, which an engine that `culls` doesn't draw.
pub fn of_table(text: Str, colors: Map<u8, u32>, view: Str, culls: Bool = false) -> Pixels {
  var nearest = Map<(Int, Int), F64>(), drawn = Pixels()
  for row in rows_of(text) {
    if culls and project(row.facing.normal, view).1 < 0.0 { continue }
    var stops = List<(F64, Color)>()
    for value, [red, green, blue] in shades(colors, row) {
      stops.push((F64(value), vec3(F64(red), F64(green), F64(blue))))
    }

    vertices = row.facing.corners.map(corner => project(model.plus(row.voxel, corner), view))
    for [a, b, c] in row.triangles() {
      each_pixel([vertices[a].0, vertices[b].0, vertices[c].0], (pixel, _, weights) => {
        nearness = weights.dot(vec3(vertices[a].1, vertices[b].1, vertices[c].1))
        if nearest.get(pixel) is some(other) and other > nearness { return }
        nearest[pixel] = nearness
        values = vec3(F64(row.values[a]), F64(row.values[b]), F64(row.values[c]))
        drawn[pixel] = blend(stops, weights.dot(values))
      })
    }
  }

  drawn
}

// The SVG's numbers are rounded to hundredths, which moves a color by well under half a level.
pub fn first_difference(found: Pixels, expected: Pixels) -> Text? {
  for pixel, color in expected {
    other = found.get(pixel) else return "{pixel} isn't painted"
    if not ((other - color).length() < 0.5) { return "{pixel} is {other}, and not {color}" }
  }

  found.keys().first_where(pixel => not expected.has(pixel)).map(pixel => "{pixel} is painted")
}
