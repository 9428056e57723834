// Reads the parts of a picture back from its SVG.
import vectors { Vec2, vec2 }

pub fn between(text: Str, start: Str, end: Str) -> Text {
  (_, some(rest)) = text.cut_text(start) else panic("no {start} in {text}")
  rest.cut_text(end).0
}

pub fn attribute(tag: Str, name: Str) -> Text { between(tag, " {name}='", "'") }

pub fn floats(text: Str) -> List<F64> {
  text.replace(",", " ").words().map(word => word.to_float() else panic("{word} isn't a number"))
}

pub fn spot_of(tag: Str, x: Str, y: Str) -> Vec2<F64> {
  vec2(floats(attribute(tag, x))[0], floats(attribute(tag, y))[0])
}

pub fn tags(text: Str, name: Str) -> List<Str> {
  text.lines().filter(line => line.starts_with("<{name} "))
}

// The definition of the tile that a `use` tag places.
pub fn group_of(svg: Str, placed: Str) -> Text {
  between(svg, "<g id='{attribute(placed, "href")[1..]}'>", "</g>")
}

pub fn spots_of(polygon: Str) -> List<Vec2<F64>> {
  floats(attribute(polygon, "points")).chunks(2).map(pair => vec2(pair[0], pair[1]))
}

// Each stop is an offset, and a color as it's written.
pub data Gradient { from: Vec2<F64>, to: Vec2<F64>, stops: List<(F64, Text)> }

// The gradient that fills one of a group's polygons, or none if its fill is a plain color.
pub fn gradient_of(group: Str, polygon: Str) -> Gradient? {
  fill = attribute(polygon, "fill")
  if not fill.starts_with("url") { return none }
  text = between(group, "<linearGradient id='{between(fill, "#", ")")}'", "</linearGradient>")
  expect attribute(text, "gradientUnits") == "userSpaceOnUse"
  stops = text.split_text("<stop")
    .list()[1..]
    .map(stop => (floats(attribute(stop, "offset"))[0], attribute(stop, "stop-color")))
  Gradient { from: spot_of(text, "x1", "y1"), to: spot_of(text, "x2", "y2"), stops }
}

pub fn Gradient.offset_at(self, spot: Vec2<F64>) -> F64 {
  along = @to - @from
  (spot - @from).dot(along) / along.length_squared()
}
