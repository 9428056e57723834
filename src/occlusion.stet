// The two rules of the bake: how dark a corner is, and where a quad is split.

// 0 is an open corner, and 3 is a fully occluded one.
pub type Occlusion = u8 where it <= 3

// The values of a quad's corners, in order around it. So 0 is opposite 2, and 1 is opposite 3.
pub type Occlusions = [Occlusion; 4]

// The diagonal that a quad's two triangles share, named by the corner that it starts from.
pub type Split = from_0 | from_1

// Each argument says whether that neighbor of the corner is solid.
pub fn of_corner(first_side: Bool, second_side: Bool, diagonal: Bool) -> Occlusion {
  claim (result == 3) == (first_side and second_side)
  claim (result == 0) == not (first_side or second_side or diagonal)
  claim (result == 2) == (first_side != second_side and diagonal)

  // Two walls that meet seal the corner, so what's behind them can't matter.
  if first_side and second_side { return 3 }
  count(first_side or second_side) + count(diagonal)
}

fn count(is_solid: Bool) -> u8 {
  if is_solid { 1 } else { 0 }
}

// Placing a voxel beside a corner never makes it lighter, and the two sides count alike.
pub proof fn more_voxels_never_lighten(first_side: Bool, second_side: Bool, diagonal: Bool) {
  spec before = of_corner(first_side, second_side, diagonal)
  claim of_corner(true, second_side, diagonal) >= before
  claim of_corner(first_side, true, diagonal) >= before
  claim of_corner(first_side, second_side, true) >= before
  claim of_corner(second_side, first_side, diagonal) == before
}

pub fn split(occlusions: Occlusions) -> Split {
  claim if occlusions[0] + occlusions[2] < occlusions[1] + occlusions[3] { result == :from_0 }
  claim if occlusions[1] + occlusions[3] < occlusions[0] + occlusions[2] { result == :from_1 }
  claim if occlusions[0] + occlusions[2] == occlusions[1] + occlusions[3] { result == :from_0 }

  if occlusions[1] + occlusions[3] < occlusions[0] + occlusions[2] { :from_1 } else { :from_0 }
}

// Whether the other split would shade the quad differently. The middle of a quad is on both
// diagonals, and gets half the total of the one that's chosen.
pub fn split_matters(occlusions: Occlusions) -> Bool {
  occlusions[0] + occlusions[2] != occlusions[1] + occlusions[3]
}

// The shadow of a quad's only dark corner isn't smeared along the diagonal to the far corner.
pub proof fn a_lone_shadow_stays_in_its_triangle(dark: Occlusion) {
  require dark > 0

  claim split([dark, 0, 0, 0]) == :from_1 and split([0, 0, dark, 0]) == :from_1
  claim split([0, dark, 0, 0]) == :from_0 and split([0, 0, 0, dark]) == :from_0
}
