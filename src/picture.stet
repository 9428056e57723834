// Draws the baked faces as SVG. Faces that look alike share one tile, which is defined once.
import shading { Rgb, srgb }
import vectors { Vec3 }
import extra/space { Bounds }
import ./bake { Face }
import ./camera { Camera, Spot, View }
import ./level { Material, Palette }
import ./occlusion { Occlusions, Split }
import ./ramp { Vertex }
import ./shade
import ./side { Side, triangles }

const background = "#1d2330"
const seam_color = srgb(0xff2d75)
const pale_seam_color = srgb(0xffe0ea)
const margin = camera.edge_length

pub data Style { view: View = :se, palette: Palette = Map(), shows_diagonals: Bool = false }

// All that decides how a face looks.
data Tile { side: Side, material: Material, occlusions: Occlusions, split: Split }

pub fn write<E>(faces: [Face], style: Style, add: fn([u8]) fails E) {
  lens = Camera(style.view)
  painted = style.view.painting_order(faces)
  add(opening(lens, painted))

  var ids = Map<Tile, Text>()
  for face in painted {
    tile = Tile {
      side: face.side,
      material: face.material,
      occlusions: face.occlusions,
      split: face.split(),
    }

    if not ids.has(tile) {
      new_id = "t{ids.size}"
      add(definition(lens, style, tile, new_id))
      ids[tile] = new_id
    }

    at = lens.project(face.at)
    add("<use href='#{ids[tile]}' x='{number(at.x)}' y='{number(at.y)}'/>\n")
  }

  add("</svg>\n")
}

// The picture has no width or height, so a viewer fits it to its window.
fn opening(lens: Camera, painted: [Face]) -> Text {
  var bounds = Bounds<F64>.empty()
  for face in painted {
    for corner in lens.outline(face.side) {
      bounds = bounds.expand_to_point(Vec3.of(lens.project(face.at) + corner, 0.0))
    }
  }

  if painted.is_empty() { bounds = bounds.expand_to_point(Vec3.zero()) }
  frame = bounds.expand(margin)
  (x, y) = (number(frame.low.x), number(frame.low.y))
  (width, height) = (number(frame.size().x), number(frame.size().y))
  """
    <svg xmlns='http://www.w3.org/2000/svg' viewBox='{x} {y} {width} {height}' style='background:{background}' stroke-width='1.5' stroke-linejoin='round'>
    <rect x='{x}' y='{y}' width='{width}' height='{height}' fill='{background}'/>

    """
}

fn definition(lens: Camera, style: Style, tile: Tile, id: Str) -> Text {
  outline = lens.outline(tile.side)
  base = shade.base_color(style.palette, tile.material)
  shades = [0, 1, 2, 3].map(value => shade.lit(base, tile.side, u8(value)))
  colors = shades.map(color => hex(color))
  var text = "<defs><g id='{id}'>\n"
  for half, corners in triangles(tile.split) {
    vertices = corners.map(i => Vertex { spot: outline[i], occlusion: tile.occlusions[i] })
    text.add(triangle(vertices, colors, "{id}-{half}"))
  }

  if style.shows_diagonals { text.add(wireframe(tile, outline, shades)) }
  text + "</g></defs>\n"
}

// This is part of the tile, so a nearer face hides it. A diagonal stands out where the other split
// would change the shadow.
fn wireframe(tile: Tile, outline: [Spot], shades: [Rgb]) -> Text {
  [start, _, end] = triangles(tile.split)[0]
  pen = if occlusion.split_matters(tile.occlusions) {
    ink = if shows_on(seam_color, shades) { seam_color } else { pale_seam_color }
    "stroke='{hex(ink)}' stroke-width='1.2'"
  } else {
    ink = if shows_on(shading.white, shades) { shading.white } else { shading.black }
    "stroke='{hex(ink)}' stroke-opacity='0.55' stroke-width='0.6'"
  }

  """
    <path d='M{points(outline)}z' fill='none' stroke='#000' stroke-opacity='0.3' stroke-width='0.6'/>
    <line {ends(outline[start], outline[end])} {pen}/>

    """
}

// How far an ink has to be from a face's color, where 1 is from black to white. It's enough for the
// faint line to show through its opacity, and just under the 0.167 from white to the default stone,
// so that stone keeps the usual white line.
const min_ink_gap: F32 = 0.16

// A level may choose any color, even an ink's own. The eye notices green most, and blue least.
fn shows_on(ink: Rgb, shades: [Rgb]) -> Bool {
  shades.all(under => {
    gap = (ink.to_srgb() - under.to_srgb()).map(channel => channel.abs())
    0.3 * gap.r + 0.59 * gap.g + 0.11 * gap.b >= min_ink_gap
  })
}

// `colors` has one for each value of occlusion.
fn triangle(vertices: [Vertex], colors: [Text], gradient_id: Str) -> Text {
  [a, b, c] = vertices else panic("a triangle has three vertices")
  spots = [a.spot, b.spot, c.spot]
  gradient = ramp.of_triangle(a, b, c) else return polygon(spots, colors[a.occlusion])
  """
    <linearGradient id='{gradient_id}' gradientUnits='userSpaceOnUse' {ends(gradient.open, gradient.occluded)}>
    <stop offset='0' stop-color='{colors[0]}'/><stop offset='0.3333' stop-color='{colors[1]}'/>
    <stop offset='0.6667' stop-color='{colors[2]}'/><stop offset='1' stop-color='{colors[3]}'/>
    </linearGradient>
    {polygon(spots, "url(#{gradient_id})")}
    """
}

// Without the stroke, antialiasing leaves hairlines between triangles, which look like seams.
fn polygon(spots: [Spot], paint: Str) -> Text {
  "<polygon points='{points(spots)}' fill='{paint}' stroke='{paint}' vector-effect='non-scaling-stroke'/>\n"
}

fn points(spots: [Spot]) -> Text {
  spots.map(spot => "{number(spot.x)},{number(spot.y)}").join(" ")
}

fn ends(from: Spot, to: Spot) -> Text {
  "x1='{number(from.x)}' y1='{number(from.y)}' x2='{number(to.x)}' y2='{number(to.y)}'"
}

// Adding zero turns a negative zero into a plain one.
fn number(value: F64) -> Text { "{(value * 100.0).round() / 100.0 + 0.0}" }

fn hex(color: Rgb) -> Text {
  [red, green, blue] = shade.to_bytes(color)
  "#{red.hex(2)}{green.hex(2)}{blue.hex(2)}"
}
