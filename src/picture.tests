// These tests read the SVG back as a viewer would, and compare it with the baked faces.
import ./pixels
import ./samples { Sample }
import ./svg_reader { attribute, floats, gradient_of, group_of, spot_of, spots_of, tags }

fn svg_of(faces: [Face], style: Style) -> Text {
  var bytes = List<u8>()
  write(faces, style, piece => bytes.extend(piece))
  bytes.into_text() else panic("an SVG is text")
}

// The color that a polygon's fill has at one of its vertices, where a gradient has to be at a stop.
fn color_at(group: Str, shape: Str, spot: Spot) -> Text {
  gradient = gradient_of(group, shape) else return attribute(shape, "fill")
  offset = gradient.offset_at(spot)
  stop = gradient.stops.first_where(((at, _)) => (at - offset).abs() < 0.005)
  (stop else panic("no stop at {offset}")).1
}

fn corner_at(lens: Camera, face: Face, spot: Spot) -> Int {
  [0, 1, 2, 3].find_where(
    i => (lens.project(face.at.plus(face.side.vertex(i))) - spot).length() < 0.02
  ) else panic("{spot} isn't a corner of {face}")
}

test "each face is drawn in order and in the frame, with its own values and split" (
  sample: Sample,
  view: View,
) {
  (faces, lens) = (bake.faces(samples.level_of(sample)), Camera(view))
  (svg, painted) = (svg_of(faces, Style { view }), view.painting_order(faces))
  frame = floats(attribute(svg, "viewBox"))
  placed = tags(svg, "use")
  expect placed.size == painted.size
  for index, face in painted {
    group = group_of(svg, placed[index])
    var times_used = [0; 4]
    for shape in tags(group, "polygon") {
      // Or it would look like a seam.
      expect attribute(shape, "stroke") == attribute(shape, "fill")
      for in_tile in spots_of(shape) {
        spot = spot_of(placed[index], "x", "y") + in_tile
        expect frame[0] < spot.x < frame[0] + frame[2] and frame[1] < spot.y < frame[1] + frame[3]
        corner = corner_at(lens, face, spot)
        times_used[corner] += 1
        expect color_at(group, shape, in_tile) == hex(
          shade.lit(shade.base_color(Map(), face.material), face.side, face.occlusions[corner])
        )
      }
    }

    expect times_used == if face.split() == :from_0 { [2, 1, 2, 1] } else { [1, 2, 1, 2] }
  }
}

test "the switch draws each face's split, and changes nothing else" (sample: Sample, view: View) {
  (faces, lens) = (bake.faces(samples.level_of(sample)), Camera(view))
  svg = svg_of(faces, Style { view, shows_diagonals: true })
  rest =
    svg.lines().filter(line => not line.starts_with("<line ") and not line.starts_with("<path "))
  expect rest == svg_of(faces, Style { view }).lines()

  placed = tags(svg, "use")
  for index, face in view.painting_order(faces) {
    group = group_of(svg, placed[index])
    [line] = tags(group, "line") else panic("a face has one diagonal")
    expect group.lines().last() == line  // Or the face's own triangles would cover it.
    at = spot_of(placed[index], "x", "y")
    start = corner_at(lens, face, at + spot_of(line, "x1", "y1"))
    end = corner_at(lens, face, at + spot_of(line, "x2", "y2"))
    expect (start, end) == if face.split() == :from_0 { (0, 2) } else { (1, 3) }

    drawn_total = face.occlusions[start] + face.occlusions[end]
    other_total = face.occlusions.sum() - drawn_total
    expect (attribute(line, "stroke") == hex(seam_color)) == (drawn_total < other_total)
  }
}

fn color_from(channels: [u32]) -> u32 { (channels[0] << 16) | (channels[1] << 8) | channels[2] }

// Each diagonal has to change the face under it by enough to see, at both ends and halfway.
fn expect_visible_diagonals(color: u32) {
  faces = bake.faces(level.parse("####\n####\n####\n\n###\n#..#\n\n##\n.#"))
  svg = svg_of(faces, Style { palette: Map.of_pairs([('#', color)]), shows_diagonals: true })
  for group in svg.split_text("<g id='").list()[1..] {
    (line, shape) = (tags(group, "line")[0], tags(group, "polygon")[0])
    ink = pixels.color_of(attribute(line, "stroke"))
    opacity = if line.contains("opacity") {
      floats(attribute(line, "stroke-opacity"))[0]
    } else {
      1.0
    }

    start = pixels.color_of(color_at(group, shape, spot_of(line, "x1", "y1")))
    end = pixels.color_of(color_at(group, shape, spot_of(line, "x2", "y2")))
    for under in [start, (start + end) / 2.0, end] {
      change = (ink - under) * opacity
      expect change.length() >= 24.0
    }
  }
}

test "diagonals show on snow, and on a pink floor" {
  expect_visible_diagonals(each(0xffffff, 0xff2d75))
}

test "diagonals show on any color" (channels: [u8; 3]) {
  expect_visible_diagonals(color_from(channels.map(byte => u32(byte))))
}

test "a seam is still the bolder line where it can't be the usual pink" {
  faces = bake.faces(level.parse("###\n###\n###\n\n#"))
  svg = svg_of(faces, Style { palette: Map.of_pairs([('#', 0xff2d75)]), shows_diagonals: true })
  pens = tags(svg, "line").map(line => (attribute(line, "stroke"), attribute(line, "stroke-width")))

  // The east wall is dark enough for the usual pink.
  expect Set.of(pens) == Set.of([("#ffe0ea", "1.2"), ("#ff2d75", "1.2"), ("#ffffff", "0.6")])
}

// Drawn colors seldom come near any one ink, so this spreads them evenly.
test "diagonals show all through the color cube" {
  steps: List<u32> = [0x00, 0x33, 0x66, 0x99, 0xcc, 0xff]
  for red in steps {
    for green in steps {
      for blue in steps { expect_visible_diagonals(color_from([red, green, blue])) }
    }
  }
}

test "faces that look alike share a tile" {
  svg = svg_of(bake.faces(level.parse("###\n###")), Style {})
  expect svg.count("<g ") == 3 and svg.count("<use ") == 11
}

test "the background fills the frame, and is painted first" {
  svg = svg_of(bake.faces(level.parse("##")), Style {})
  [rect] = tags(svg, "rect") else panic("a picture has one background")
  expect svg.lines()[1] == rect
  expect ["x", "y", "width", "height"].map(name => attribute(rect, name)).join(" ")
    == attribute(svg, "viewBox")
}

test "the strokes that hide hairlines are too thin to hide a face, at any zoom" {
  svg = svg_of(bake.faces(level.parse("##\n##\n\n#")), Style {})
  expect 1.0 <= floats(attribute(svg.lines()[0], "stroke-width"))[0] <= 2.0
  for shape in tags(svg, "polygon") {
    expect attribute(shape, "vector-effect") == "non-scaling-stroke"
    expect not shape.contains("stroke-width")
  }
}

test "a level of air is an empty picture" {
  expect attribute(svg_of([], Style {}), "viewBox") == "-32 -32 64 64"
}

expect hex(shading.srgb(0x0a80ff)) == "#0a80ff"
expect number(-0.001) == "0" and number(1234567.891) == "1234567.89"
