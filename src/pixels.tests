// Two ways to a picture's pixels: painting its SVG as a viewer would, and drawing the table with a
// depth buffer as an engine would. Of the program, they use only the color of a lit corner.
import csv
import shading
import vectors { Vec2, Vec3, vec2, vec3 }
import ./level { Material }
import ./model { Facing, Place }
import ./shade
import ./side { Side }
import ./svg_reader { attribute, between, floats, spot_of, tags }

type Spot = Vec2<F64>

// Red, green and blue, from 0 to 255.
pub type Color = Vec3<F64>

// The background is left out.
pub type Pixels = Map<(Int, Int), Color>

// How far a step east or south moves across the picture, where an edge is 32 long.
const across = 16.0 * F64(3).sqrt()

// A face has 16 pixels. They're spaced so that none has its middle on an edge or a diagonal.
const pixel_size = vec2(across / 4.0, 8.0)

// Calls `visit` for each pixel in a triangle, with its middle and the weights of the vertices.
fn each_pixel(spots: [Spot], visit: fn((Int, Int), Spot, Vec3<F64>)) {
  [a, b, c] = spots else panic("a triangle has three vertices")
  columns = spots.map(spot => whole((spot.x / pixel_size.x).round())).sorted()
  rows = spots.map(spot => whole((spot.y / pixel_size.y).round())).sorted()
  area = (b - a).cross(c - a)
  for column in columns[0]..columns[2] {
    for row in rows[0]..rows[2] {
      at = vec2((F64(column) + 0.5) * pixel_size.x, (F64(row) + 0.5) * pixel_size.y)
      weights = vec3((b - at).cross(c - at), (c - at).cross(a - at), (a - at).cross(b - at)) / area
      if weights.x > 0.0 and weights.y > 0.0 and weights.z > 0.0 {
        visit((column, row), at, weights)
      }
    }
  }
}

fn whole(value: F64) -> Int { value.to_int() else panic("{value} is out of range") }

// `stops` are in order, and the first and last colors go on past them.
fn blend(stops: [(F64, Color)], at: F64) -> Color {
  next = stops.find_where(stop => stop.0 > at) else return stops[stops.size - 1].1
  if next == 0 { return stops[0].1 }
  ((start, from), (end, to)) = (stops[next - 1], stops[next])
  from + (to - from) * ((at - start) / (end - start))
}

// A polygon of a tile. One that has a plain fill has a single stop.
data Shape { spots: List<Spot>, from: Spot, to: Spot, stops: List<(F64, Color)> }

pub fn color_of(hex: Str) -> Color {
  channels =
    [1, 3, 5].map(at => F64(hex[at..at + 2].parse_digits(16) else panic("{hex} isn't hex")))
  vec3(channels[0], channels[1], channels[2])
}

fn shape_of(group: Str, tag: Str) -> Shape {
  spots = floats(attribute(tag, "points")).chunks(2).map(pair => vec2(pair[0], pair[1]))
  fill = attribute(tag, "fill")
  if not fill.starts_with("url") {
    return Shape { spots, from: vec2(0.0, 0.0), to: vec2(1.0, 0.0), stops: [(0.0, color_of(fill))] }
  }

  gradient = between(group, "<linearGradient id='{between(fill, "#", ")")}'", "</linearGradient>")
  expect attribute(gradient, "gradientUnits") == "userSpaceOnUse"
  stops = gradient.split_text("<stop")
    .list()[1..]
    .map(stop => (floats(attribute(stop, "offset"))[0], color_of(attribute(stop, "stop-color"))))
  Shape { spots, from: spot_of(gradient, "x1", "y1"), to: spot_of(gradient, "x2", "y2"), stops }
}

pub fn of_svg(svg: Str) -> Pixels {
  // An id is shared by the whole file, so a viewer would give a second use of it the first's look.
  ids = svg.split_text(" id='").list()[1..].map(rest => Text(rest.cut('\'').0))
  expect Set.of(ids).size == ids.size

  var tiles = Map<Text, List<Shape>>(), painted = Pixels()
  for rest in svg.split_text("<g id='").list()[1..] {
    group = rest.cut_text("</g>").0
    tiles["#{group.cut('\'').0}"] = tags(group, "polygon").map(tag => shape_of(group, tag))
  }

  for tag in tags(svg, "use") {
    origin = spot_of(tag, "x", "y")
    for shape in tiles[attribute(tag, "href")] {
      along = shape.to - shape.from
      each_pixel(shape.spots.map(spot => origin + spot), (pixel, at, _) => {
        offset = (at - origin - shape.from).dot(along) / along.length_squared()
        painted[pixel] = blend(shape.stops, offset)
      })
    }
  }

  painted
}

// Returns a vertex's spot in the picture, and how far it is toward the camera.
fn project(vertex: Place, view: Str) -> (Spot, F64) {
  (x, y, z) = (F64(vertex[0]), F64(vertex[1]), F64(vertex[2]))

  // How far it is along the two directions that come toward the camera, on its right and its left.
  (right, left) = match view {
    "se" => (x, z)
    "sw" => (z, -x)
    "nw" => (-x, -z)
    "ne" => (-z, x)
    else => panic("{view} isn't a view")
  }

  (vec2((right - left) * across, (right + left) * 16.0 - y * 32.0), right + left + y)
}

pub fn shades(colors: Map<u8, u32>, material: u8, side_name: Str) -> List<(F64, Color)> {
  base = colors.get(material).map(chosen => shading.srgb(chosen))
    else shade.base_color(Map(), Material(material))
  facing = Side.from_name(side_name) else panic("{side_name} isn't a side")
  [0, 1, 2, 3].map(value => {
    [red, green, blue, _] = shade.lit(base, facing, u8(value)).opaque().to_packed().le_bytes()
    (F64(value), vec3(F64(red), F64(green), F64(blue)))
  })
}

// Draws every row, even those that face away, and keeps what's nearest at each pixel. A box's cut
// leaves the backs of faces in view, which an engine that `culls` doesn't draw.
pub fn of_table(text: Str, colors: Map<u8, u32>, view: Str, culls: Bool = false) -> Pixels {
  var nearest = Map<(Int, Int), F64>(), drawn = Pixels()
  for cells in csv.rows(text, ',')[1..] {
    numbers = cells.map(cell => cell.to_int() else 0)
    facing = Facing.from_name(cells[3]) else panic("{cells[3]} isn't a side")
    if culls and project(facing.normal, view).1 < 0.0 { continue }
    stops = shades(colors, cells[4][0], cells[3])
    voxel = [numbers[0], numbers[1], numbers[2]]
    vertices = facing.corners.map(corner => project(model.plus(voxel, corner), view))
    for [a, b, c] in if cells[9] == "0" { [[0, 1, 2], [2, 3, 0]] } else { [[1, 2, 3], [3, 0, 1]] } {
      each_pixel([vertices[a].0, vertices[b].0, vertices[c].0], (pixel, _, weights) => {
        nearness = weights.dot(vec3(vertices[a].1, vertices[b].1, vertices[c].1))
        if nearest.get(pixel) is some(other) and other > nearness { return }
        nearest[pixel] = nearness
        values = vec3(F64(numbers[5 + a]), F64(numbers[5 + b]), F64(numbers[5 + c]))
        drawn[pixel] = blend(stops, weights.dot(values))
      })
    }
  }

  drawn
}

// The SVG's numbers are rounded to hundredths, which moves a color by well under half a level.
pub fn first_difference(found: Pixels, expected: Pixels) -> Text? {
  for pixel, color in expected {
    other = found.get(pixel) else return "{pixel} isn't painted"
    if not ((other - color).length() < 0.5) { return "{pixel} is {other}, and not {color}" }
  }

  found.keys().first_where(pixel => not expected.has(pixel)).map(pixel => "{pixel} is painted")
}
