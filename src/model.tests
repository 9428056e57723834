// A plain model of the command, written from README.md and NOTES.md. It imports none of the
// program, so that one slip can't change both.
import random { Rng }

// x, y and z.
pub type Place = [Int; 3]

// A level as its author means it, and the text that they wrote.
pub data Drawing { voxels: Map<Place, u8> = Map(), colors: Map<u8, u32> = Map(), text: Text = "" }

fn any_material(edit rng: Rng) -> u8 {
  // The first four also mean something in a CSV or in a color's line.
  if rng.below(2) == 0 { return `,"=#`[rng.below(4)] }
  loop {
    byte = u8('!' + rng.below(94))
    if byte != '.' and byte != '/' { return byte }
  }
}

fn Drawing.add_line(edit self, edit rng: Rng, line: Str) {
  @text.add(line + ["\n", "\n", "\r\n", " \t\n"][rng.below(4)])
}

// Sometimes adds a comment or a color, neither of which is a row or ends a layer.
fn Drawing.add_aside(edit self, edit rng: Rng, materials: [u8]) {
  if rng.below(6) == 0 { @add_line(edit rng, "// ## é = #123456") }
  material = materials[rng.below(materials.size)]
  if rng.below(6) == 0 and not @colors.has(material) {
    @colors[material] = u32(rng.below(1 << 24))
    @add_line(edit rng, "{Char(material)} = #{@colors[material].hex(6)}")
  }
}

// A level of up to `longest` voxels each way, whose rows and layers differ in size. It's made from
// a seed because generated lists are mostly too small and sparse for corners to have neighbors.
pub fn drawing(seed: u64, longest: Int, material_count: Int = 5) -> Drawing {
  var rng = random.new(seed), drawn = Drawing {}
  materials = List.filled_by(material_count, _ => any_material(edit rng))
  [width, height, depth] = List.filled_by(3, _ => 1 + rng.below(longest)) else panic("three sizes")
  solid_tenths = 1 + rng.below(9)
  for y in 0..height {
    for z in 0..max(1, depth - rng.below(3)) {
      drawn.add_aside(edit rng, materials)
      var row = ""
      for x in 0..max(1, width - rng.below(3)) {
        if rng.below(10) < solid_tenths {
          drawn.voxels[[x, y, z]] = materials[rng.below(material_count)]
        }

        row.push_char(Char(drawn.voxels.get([x, y, z]) else '.'))
      }

      drawn.add_line(edit rng, row)
    }

    blank_lines = rng.below(2) + if y < height - 1 { 1 } else { 0 }
    for _ in 0..blank_lines {
      drawn.add_line(edit rng, "")
      drawn.add_aside(edit rng, materials)
    }
  }

  if rng.below(2) == 0 { _ = drawn.text.pop() }  // The last line needn't end.
  drawn
}

// README.md's table of sides.
pub table Facing | normal: Place | corners: [Place; 4] {
  east           | [1, 0, 0]     | [[1, 0, 1], [1, 0, 0], [1, 1, 0], [1, 1, 1]]
  west           | [-1, 0, 0]    | [[0, 0, 0], [0, 0, 1], [0, 1, 1], [0, 1, 0]]
  top            | [0, 1, 0]     | [[0, 1, 1], [1, 1, 1], [1, 1, 0], [0, 1, 0]]
  bottom         | [0, -1, 0]    | [[0, 0, 0], [1, 0, 0], [1, 0, 1], [0, 0, 1]]
  south          | [0, 0, 1]     | [[0, 0, 1], [1, 0, 1], [1, 1, 1], [0, 1, 1]]
  north          | [0, 0, -1]    | [[1, 0, 0], [0, 0, 0], [0, 1, 0], [1, 1, 0]]
}

pub fn plus(a: Place, b: Place) -> Place { [a[0] + b[0], a[1] + b[1], a[2] + b[2]] }

fn Drawing.occlusion(self, voxel: Place, facing: Facing, corner: Place) -> Int {
  air = plus(voxel, facing.normal)
  var sides = 0, diagonal = copy air
  for axis in 0..3 {
    if facing.normal[axis] != 0 { continue }
    var beside = copy air
    beside[axis] += 2 * corner[axis] - 1
    diagonal[axis] = beside[axis]
    if @voxels.has(beside) { sides += 1 }
  }

  if sides == 2 { 3 } else if @voxels.has(diagonal) { sides + 1 } else { sides }
}

// A box's lowest voxel and its highest.
pub data VoxelBox { low: Place, high: Place }

// A box around one of the level's voxels, so that it seldom misses. It may reach past the level.
pub fn Drawing.box(self, seed: u64) -> VoxelBox {
  var rng = random.new(seed)
  voxels = @voxels.keys()
  inside = rng.choice(voxels) else [0, 0, 0]
  var box = VoxelBox { low: inside, high: inside }
  for axis in 0..3 {
    box.low[axis] = max(0, inside[axis] - rng.below(4))
    box.high[axis] += rng.below(4)
  }

  box
}

pub fn VoxelBox.option(self) -> Text {
  "--box {@low[0]},{@low[1]},{@low[2]},{@high[0]},{@high[1]},{@high[2]}"
}

fn VoxelBox.has(self, at: Place) -> Bool {
  [0, 1, 2].all(axis => @low[axis] <= at[axis] <= @high[axis])
}

pub fn Drawing.csv(self, box: VoxelBox? = none) -> Text {
  var text = "x,y,z,side,material,ao0,ao1,ao2,ao3,split\n"
  for at in @voxels.keys().sorted_by(at => (at[1], at[2], at[0])) {
    if box is some(bounds) and not bounds.has(at) { continue }
    plain = "{Char(@voxels[at])}"
    material = if plain == "," or plain == `"` {
      `"` + plain.replace(`"`, `""`) + `"`
    } else {
      plain
    }

    for facing in Facing.all {
      if @voxels.has(plus(at, facing.normal)) { continue }
      ao = facing.corners.map(corner => @occlusion(at, facing, corner))
      split = if ao[1] + ao[3] < ao[0] + ao[2] { 1 } else { 0 }
      text.add("{at[0]},{at[1]},{at[2]},{facing.name},{material},")
      text.add("{ao[0]},{ao[1]},{ao[2]},{ao[3]},{split}\n")
    }
  }

  text
}
