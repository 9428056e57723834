import ./level { Level }
import ./samples { Sample }

fn is_near(a: Spot, b: Spot) -> Bool { (a - b).length() < 1e-9 }

test "the view is isometric, with up going up" {
  camera = Camera(:se)
  across = edge_length * F64(3).sqrt() / 2.0
  expect is_near(camera.project(Point { x: 1, y: 0, z: 0 }), vec2(across, edge_length / 2.0))
  expect is_near(camera.project(Point { x: 0, y: 0, z: 1 }), vec2(-across, edge_length / 2.0))
  expect is_near(camera.project(Point { x: 0, y: 1, z: 0 }), vec2(0.0, -edge_length))
}

test "each view shows the top and the two sides that it's named for" {
  lone = bake.faces(level.parse("#"))
  expect View.se.painting_order(lone).map(face => face.side) == [:east, :top, :south]
  expect View.sw.painting_order(lone).map(face => face.side) == [:west, :top, :south]
  expect View.nw.painting_order(lone).map(face => face.side) == [:west, :top, :north]
  expect View.ne.painting_order(lone).map(face => face.side) == [:east, :top, :north]
}

test "a voxel that's straight behind another isn't painted" {
  painted = View.se.painting_order(bake.faces(level.parse("a\n\n..\n.b")))
  expect painted.map(face => face.material) == ['b', 'b', 'b']
}

test "a voxel's sides are painted in a fixed order, whatever was behind them" {
  painted = View.se.painting_order(bake.faces(level.parse("aa\n\n..\n.b")))
  expect painted.filter(face => face.material == 'b').map(face => face.side)
    == [:east, :top, :south]
}

// Rays are measured in sixths of a voxel.
fn cell_of(sixths: Point) -> Point {
  Point { x: sixths.x.floor_div(6), y: sixths.y.floor_div(6), z: sixths.z.floor_div(6) }
}

// Walks away from the camera, and returns the first solid voxel and the step back out of it.
fn cast_ray(grid: Level, view: View, start: Point) -> (Point, Point)? {
  var at = start
  while at.y >= 0 {
    before = cell_of(at)
    at = at.minus(Point { x: 2 * view.x, y: 2, z: 2 * view.z })
    if grid.is_solid(cell_of(at)) { return (cell_of(at), before.minus(cell_of(at))) }
  }

  none
}

// The outline has to go counterclockwise, so a mirrored picture covers nothing.
fn covers(camera: Camera, face: Face, spot: Spot) -> Bool {
  outline = camera.outline(face.side)
  inside = spot - camera.project(face.at)
  [0, 1, 2, 3].all(i => (outline[(i + 1) % 4] - outline[i]).cross(inside - outline[i]) < 0.0)
}

test "the face that's painted last at a spot is the one that a ray hits first" (
  sample: Sample,
  view: View,
) {
  (grid, camera) = (samples.level_of(sample), Camera(view))
  painted = view.painting_order(bake.faces(grid))
  for x in -5..10 {
    for z in -5..10 {
      // These rays go through the two halves of a top face, and never meet an edge.
      for (dx, dz) in [(1, 5), (5, 1)] {
        start = Point { x: 6 * x + dx * view.x, y: 6 * samples.size + 3, z: 6 * z + dz * view.z }
        spot = camera.project(start) / 6.0
        shown = painted.last_where(face => covers(camera, face, spot))
        expect shown.map(face => (face.at, face.side.normal)) == cast_ray(grid, view, start)
      }
    }
  }
}
