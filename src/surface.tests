// Reads a mesh back as a renderer would, and knows nothing of quads or of how they're merged.
import ./model { Place, plus }

// A point in eighths of a voxel, and the way that its triangle faces.
pub type Probe = (Place, Place)

// Red, green, blue and ao at each point, in eighths of a level.
pub type Surface = Map<Probe, List<F64>>

// Four points of a face, one in each of the quarters that its two diagonals make.
const face_points = [(4, 1), (7, 4), (4, 7), (1, 4)]

fn minus(a: Place, b: Place) -> Place { plus(a, [-b[0], -b[1], -b[2]]) }

fn cross(a: Place, b: Place) -> Place {
  [a[1] * b[2] - a[2] * b[1], a[2] * b[0] - a[0] * b[2], a[0] * b[1] - a[1] * b[0]]
}

// Fails if two triangles cover one point.
pub fn of_ply(text: Str) -> Surface {
  (_, some(body)) = text.cut_text("end_header\n") else panic("a mesh has a header")
  lines = body.lines().map(line => line.split(' ').map(word => word.to_int() else panic("{word}")))
  var found = Surface()
  for line in lines {
    if line is [3, a, b, c] { probe_triangle([lines[a], lines[b], lines[c]], edit found) }
  }

  found
}

fn probe_triangle(vertices: [List<Int>], edit found: Surface) {
  corners: List<Place> = vertices.map(vertex => [8 * vertex[0], 8 * vertex[1], 8 * vertex[2]])
  area = cross(minus(corners[1], corners[0]), minus(corners[2], corners[0]))
  [flat] = [0, 1, 2].filter(axis => area[axis] != 0) else panic("a triangle lies across an axis")
  (u, v) = ((flat + 1) % 3, (flat + 2) % 3)
  (us, vs) = (corners.map(at => at[u]).sorted(), corners.map(at => at[v]).sorted())
  for cell_u in us[0]..us[2] by 8 {
    for cell_v in vs[0]..vs[2] by 8 {
      for (face_u, face_v) in face_points {
        var at = copy corners[0]
        at[u] = cell_u + face_u
        at[v] = cell_v + face_v
        weights = [0, 1, 2].map(i => {
          cross(minus(corners[(i + 1) % 3], at), minus(corners[(i + 2) % 3], at))[flat]
        })

        // A point on the edge between two triangles belongs to one of them, as on a GPU.
        is_inside = [0, 1, 2].all(i => {
          weights[i].sign() == area[flat].sign()
            or (weights[i] == 0 and corners[(i + 1) % 3][u] < corners[(i + 2) % 3][u])
        })

        if not is_inside { continue }
        probe: Probe = (at, [area[0].sign(), area[1].sign(), area[2].sign()])
        expect not found.has(probe)
        found[probe] = [3, 4, 5, 6].map(column => {
          F64(8 * [0, 1, 2].sum(i => weights[i] * vertices[i][column])) / F64(area[flat])
        })
      }
    }
  }
}

// Whether the surface has four points for each face between a voxel and air, facing the air, and no
// others.
pub fn wraps(surface: Surface, voxels: Map<Place, u8>) -> Bool {
  face_count = voxels.keys().sum(voxel => {
    model.Facing.all.count(facing => not voxels.has(plus(voxel, facing.normal)))
  })

  surface.size == 4 * face_count and surface.keys().all(((at, normal)) => {
    voxels.has(cell_of(minus(at, normal))) and not voxels.has(cell_of(plus(at, normal)))
  })
}

fn cell_of(at: Place) -> Place { [at[0].floor_div(8), at[1].floor_div(8), at[2].floor_div(8)] }
