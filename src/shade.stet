// Turns baked occlusion into color.
import shading { Rgb, gray, rgb, srgb, white }
import ./camera { Spot }
import ./level { Material }
import ./occlusion { Occlusion }
import ./side { Side }

const stone = srgb(0xd9d4ca)

// Neighboring characters get colors that are far apart.
const swatches = [0x8cc269, 0xd98466, 0x6fb1dd, 0xe8cd85, 0xb596d6, 0x6cc4b0, 0xe39bb4]

pub fn base_color(material: Material) -> Rgb {
  if material == '#' { stone } else { srgb(u32(swatches[Int(material) % swatches.size])) }
}

// Each side has one fixed brightness, so that a cube's three sides can be told apart.
table daylight(side: Side) -> F32 {
  :top             => 1.0
  :south or :north => 0.7
  :east or :west   => 0.48
  :bottom          => 0.3
}

// The light that's left in a fully occluded corner, which is a little blue as shadows are outdoors.
const deep_shadow = rgb(0.42, 0.44, 0.53)

pub fn lit(base: Rgb, side: Side, occlusion: Occlusion) -> Rgb {
  // Light is linear, and squaring it makes the four steps look about even.
  ambient = white.mix(deep_shadow, F32(occlusion) / 3.0)
  base * gray(daylight(side)) * ambient * ambient
}

pub data Vertex { spot: Spot, occlusion: Occlusion }

// Across a triangle, occlusion rises evenly from 0 at `open` to 3 at `occluded`. Either may lie
// outside it.
pub data Ramp { open: Spot, occluded: Spot }

// This blends a triangle's three values just as a GPU does. It's none if they're all equal.
pub fn ramp(triangle: [Vertex; 3]) -> Ramp? {
  [a, b, c] = triangle
  if a.occlusion == b.occlusion and a.occlusion == c.occlusion { return none }

  (to_b, to_c) = (b.spot - a.spot, c.spot - a.spot)
  rise_b = F64(b.occlusion) - F64(a.occlusion)
  rise_c = F64(c.occlusion) - F64(a.occlusion)
  slope = (to_b * rise_c - to_c * rise_b).perpendicular() / to_b.cross(to_c)
  one_step = slope / slope.length_squared()
  open = a.spot - one_step * F64(a.occlusion)
  Ramp { open, occluded: open + one_step * 3.0 }
}
