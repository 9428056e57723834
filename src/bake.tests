import ./samples { Sample }

fn top_corners(text: Str, x: Int, z: Int) -> Occlusions? {
  face_at(level.parse(text), Point { x, y: 0, z }, :top)?.occlusions
}

test "a lone voxel has six open faces" {
  found = faces(level.parse("#"))
  expect found.map(face => face.side) == Side.all
  expect found.all(face => face.occlusions == [0, 0, 0, 0] and face.split() == :from_0)
}

test "there's no face between two solid voxels, even of different materials" {
  expect faces(level.parse(each("#b", "#\nb", "#\n\nb"))).size == 10
}

test "a floor is darkest in the corner of two walls, with or without a post behind them" {
  expect top_corners("##\n##\n\n{each("#", ".")}#\n#.", 1, 1) == [1, 0, 1, 3]
}

test "a post shades only the corner that it touches" {
  expect top_corners("##\n##\n\n#", 1, 1) == [0, 0, 0, 1]
}

test "a sealed room has faces, and all their corners are fully occluded" {
  found = faces(level.parse("###\n###\n###\n\n###\n#.#\n###\n\n###\n###\n###"))
  expect found.size == 6 * 9 + 6
  expect found.count(face => face.occlusions == [3, 3, 3, 3]) == 6
}

fn distance(a: Point, b: Point) -> Int { (a.x - b.x).abs() + (a.y - b.y).abs() + (a.z - b.z).abs() }

// Sorts the eight cells that touch a vertex by their distances from the voxel and from the air in
// front of it. It knows nothing of a side's edges.
fn model_occlusion(grid: Level, voxel: Point, air: Point, vertex: Point) -> Int {
  touching = List.filled_by(8, i => vertex.minus(Point { x: i % 2, y: i / 2 % 2, z: i / 4 }))
  solid =
    touching.filter(cell => grid.is_solid(cell) and distance(cell, air) < distance(cell, voxel))
  if solid.count(cell => distance(cell, air) == 1) == 2 { 3 } else { solid.size }
}

test "the bake matches a plain model" (sample: Sample) {
  grid = samples.level_of(sample)
  var expected = List<Face>()
  for at in samples.cells() {
    material = grid.material_at(at) else continue
    for facing in Side.all {
      air = at.plus(facing.normal)
      if grid.is_solid(air) { continue }
      var occlusions: Occlusions = [0; 4]
      for i in 0..4 {
        occlusions[i] = u8(model_occlusion(grid, at, air, at.plus(facing.vertex(i))))
      }

      expected.push(Face { at, side: facing, material, occlusions })
    }
  }

  expect faces(grid) == expected
}

fn boxed(text: Str, box: Str) -> List<Face> {
  faces(level.parse(text), voxel_box.parse(box) else panic("{box} isn't a box"))
}

test "a box gets no wall where it cuts through solid voxels" {
  expect boxed("###", "1,0,0,1,0,0").map(face => face.side) == [:top, :bottom, :south, :north]
  expect boxed("###\n###\n###\n\n".repeat(3), "1,1,1,1,1,1") == []
}

test "a post that's outside the box still shades the corner that it touches" {
  top = boxed("##\n##\n\n#", "1,0,1,1,0,1").first_where(face => face.side == :top)
  expect top?.occlusions == [0, 0, 0, 1]
}

test "eight boxes that meet at a point share out the whole bake" (sample: Sample, cuts: [u8; 3]) {
  grid = samples.level_of(sample)
  [x, y, z] = cuts.map(cut => Size(cut % 5)) else panic("three cuts")
  halves = [x, y, z].map(cut => [
    voxel_box.Span { first: 0, last: cut },
    voxel_box.Span { first: cut + 1, last: 9 },
  ])

  for i in 0..8 {
    box = VoxelBox { x: halves[0][i % 2], y: halves[1][i / 2 % 2], z: halves[2][i / 4] }
    expect faces(grid, box) == faces(grid).filter(face => {
      (face.at.x > x, face.at.y > y, face.at.z > z) == (i % 2 == 1, i / 2 % 2 == 1, i / 4 == 1)
    })
  }
}
