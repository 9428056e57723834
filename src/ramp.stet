// Finds the straight gradient that gives a triangle's vertices their values in the picture.
import ./camera { Spot }
import ./occlusion { Occlusion }

pub data Vertex { spot: Spot, occlusion: Occlusion }

// Across a triangle, occlusion rises evenly from 0 at `open` to 3 at `occluded`. Either may lie
// outside it.
pub data Ramp { open: Spot, occluded: Spot }

// This blends a triangle's three values just as a GPU does. It's none if they're all equal.
pub fn of_triangle(a: Vertex, b: Vertex, c: Vertex) -> Ramp? {
  if a.occlusion == b.occlusion and a.occlusion == c.occlusion { return none }

  (to_b, to_c) = (b.spot - a.spot, c.spot - a.spot)
  rise_b = F64(b.occlusion) - F64(a.occlusion)
  rise_c = F64(c.occlusion) - F64(a.occlusion)
  slope = (to_b * rise_c - to_c * rise_b).perpendicular() / to_b.cross(to_c)
  one_step = slope / slope.length_squared()
  open = a.spot - one_step * F64(a.occlusion)
  Ramp { open, occluded: open + one_step * 3.0 }
}
