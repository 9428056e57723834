// Reads the parts of a picture back from its SVG.
import vectors { Vec2, vec2 }

pub fn between(text: Str, start: Str, end: Str) -> Text {
  (_, some(rest)) = text.cut_text(start) else panic("no {start} in {text}")
  rest.cut_text(end).0
}

pub fn attribute(tag: Str, name: Str) -> Text { between(tag, " {name}='", "'") }

pub fn floats(text: Str) -> List<F64> {
  text.replace(",", " ").words().map(word => word.to_float() else panic("{word} isn't a number"))
}

pub fn spot_of(tag: Str, x: Str, y: Str) -> Vec2<F64> {
  vec2(floats(attribute(tag, x))[0], floats(attribute(tag, y))[0])
}

pub fn tags(text: Str, name: Str) -> List<Str> {
  text.lines().filter(line => line.starts_with("<{name} "))
}
