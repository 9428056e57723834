// The color of a lit corner, which is all that the models of the picture and the mesh take from the
// program.
import shading
import ./level { Material }
import ./shade
import ./side { Side }
import ./table_reader { Row }

// Red, green and blue from 0 to 255, for each value of occlusion on this row's face.
pub fn shades(colors: Map<u8, u32>, row: Row) -> List<[u8; 3]> {
  base = colors.get(row.material).map(chosen => shading.srgb(chosen))
    else shade.base_color(Map(), Material(row.material))
  facing = Side.from_name(row.facing.name) else panic("{row.facing} isn't a side")
  [0, 1, 2, 3].map(value => {
    [red, green, blue, _] = shade.lit(base, facing, u8(value)).opaque().to_packed().le_bytes()
    [red, green, blue]
  })
}
