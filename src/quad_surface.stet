// Proves that a quad is drawn just as the faces that it covers would be.
part of quad

import ./level { Level }

spec fn dot(a: Point, b: Point) -> Int { a.x * b.x + a.y * b.y + a.z * b.z }

// How far `to` is from `from`, in one of a side's directions.
spec fn distance(direction: Point, from: Point, to: Point) -> Int {
  dot(direction, to) - dot(direction, from)
}

// The vertices are the corners of a rectangle, counterclockwise as seen from the air. A face is in
// that rectangle exactly when the quad covers it.
pub proof fn vertices_outline_what_is_covered(quad: Quad, at: Point) {
  require is_flat(quad)

  spec side = quad.face.side
  claim every corner in 0..4 {
    (origin, vertex) = (quad.vertex(0), quad.vertex(corner))
    distance(side.normal, origin, vertex) == 0
      and distance(side.right, origin, vertex)
        == (if corner == 1 or corner == 2 { width(quad) } else { 0 })
      and distance(side.up, origin, vertex) == (if corner >= 2 { height(quad) } else { 0 })
  }

  claim width(quad) >= 1 and height(quad) >= 1
  claim covers(quad, at, side)
    == (distance(side.normal, quad.vertex(0), at.plus(side.vertex(0))) == 0
      and 0 <= distance(side.right, quad.vertex(0), at.plus(side.vertex(0))) < width(quad)
      and 0 <= distance(side.up, quad.vertex(0), at.plus(side.vertex(0))) < height(quad))
}

spec fn width(quad: Quad) -> Int {
  distance(quad.face.side.right, quad.face.at, quad.last).abs() + 1
}

spec fn height(quad: Quad) -> Int {
  distance(quad.face.side.up, quad.face.at, quad.last).abs() + 1
}

// Neighbors share two vertices, so if their four values are the same, the shadow is level between
// them. That's why joining by values alone is safe.
proof fn shadow_is_level_where_stretched(level: Level, faces: [Face], quad: Quad) {
  require every face in faces { bake.is_baked(level, face) }
  require is_flat(quad), lies_on(quad, faces)

  spec ao = quad.face.occlusions
  claim width(quad) == 1 or (ao[0] == ao[1] and ao[3] == ao[2])
  claim height(quad) == 1 or (ao[0] == ao[3] and ao[1] == ao[2])

  (at, side) = (quad.face.at, quad.face.side)
  prove covers(quad, at, side) and bake.is_baked(level, quad.face)
  if at.x < quad.last.x { prove is_baked_at(level, quad, Point { ..at, x: at.x + 1 }) }
  if at.y < quad.last.y { prove is_baked_at(level, quad, Point { ..at, y: at.y + 1 }) }
  if at.z < quad.last.z { prove is_baked_at(level, quad, Point { ..at, z: at.z + 1 }) }
}

spec fn is_baked_at(level: Level, quad: Quad, at: Point) -> Bool {
  covers(quad, at, quad.face.side) and bake.is_baked(level, Face { ..quad.face, at })
}

// What a GPU blends from a face's corners, at (u, v) in a rectangle of w by h, times that area.
// `tint` is what a vertex holds for each value of occlusion: a channel of color, or the value
// itself.
spec fn blend(face: Face, tint: [u8; 4], w: Int, h: Int, u: Int, v: Int) -> Int {
  ao = face.occlusions
  (c0, c1, c2, c3) = (Int(tint[ao[0]]), Int(tint[ao[1]]), Int(tint[ao[2]]), Int(tint[ao[3]]))
  (area, right, up) = (w * h, u * h, v * w)
  match face.split() {
    :from_0 if right >= up => c0 * area + (c1 - c0) * right + (c2 - c1) * up
    :from_0 => c0 * area + (c2 - c3) * right + (c3 - c0) * up
    :from_1 if right + up <= area => c0 * area + (c1 - c0) * right + (c3 - c0) * up
    :from_1 => c2 * area + (c3 - c2) * (area - right) + (c1 - c2) * (area - up)
  }
}

// A point in one of a quad's faces, which is `column` and `row` faces from the quad's corner 0.
// It's `u` and `v` from the face's own corner 0, where an edge is `unit` long.
pub spec data SurfacePoint { column: Int, row: Int, unit: Int, u: Int, v: Int }

pub proof fn stretching_changes_no_point(
  level: Level,
  faces: [Face],
  quad: Quad,
  tint: [u8; 4],
  point: SurfacePoint,
) {
  require every face in faces { bake.is_baked(level, face) }
  require is_flat(quad), lies_on(quad, faces)
  require 0 <= point.column < width(quad), 0 <= point.row < height(quad)

  spec unit = point.unit
  claim blend(
    quad.face,
    tint,
    width(quad) * unit,
    height(quad) * unit,
    point.column * unit + point.u,
    point.row * unit + point.v,
  ) == width(quad) * height(quad) * blend(quad.face, tint, unit, unit, point.u, point.v)

  shadow_is_level_where_stretched(level, faces, quad)
}
