// Turns baked occlusion into color.
import shading { Rgb, cos, gray, rgb, srgb, white }
import ./level { Material, Palette }
import ./occlusion { Occlusion }
import ./side { Side }

const stone = srgb(0xd9d4ca)

// Stepping round the color wheel by the golden angle gives each character a hue of its own.
const golden_angle: F32 = 2.399963

pub fn base_color(palette: Palette, material: Material) -> Rgb {
  if palette.get(material) is some(chosen) { return srgb(chosen) }
  if material == '#' { return stone }
  hue = F32(material) * golden_angle
  rgb(hue, hue + 2.1, hue + 4.2).map(angle => 0.46 + 0.28 * cos(angle))
}

// Each side has one fixed brightness, so that a cube's three sides can be told apart. The walls'
// fall between the steps of a shadowed top, which would otherwise blend into them.
table daylight(side: Side) -> F32 {
  :top             => 1.0
  :south or :north => 0.54
  :east or :west   => 0.32
  :bottom          => 0.2
}

// The light that's left in a fully occluded corner, which is a little blue as shadows are outdoors.
const deep_shadow = rgb(0.42, 0.44, 0.53)

pub fn lit(base: Rgb, side: Side, occlusion: Occlusion) -> Rgb {
  // Light is linear, and squaring it makes the four steps look about even.
  ambient = white.mix(deep_shadow, F32(occlusion) / 3.0)
  base * gray(daylight(side)) * ambient * ambient
}

// A color as it's saved: red, green and blue in sRGB, from 0 to 255.
pub fn to_bytes(color: Rgb) -> [u8; 3] {
  [red, green, blue, _] = color.opaque().to_packed().le_bytes()
  [red, green, blue]
}
