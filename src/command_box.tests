// Tests what --box makes the command bake. A box's own picture is tested in command_picture.tests.
import server/scenarios { CommandResult, read_file, run_command, write_file }
import ./command { with_tool }
import ./known_meshes
import ./known_tables
import ./mesh_model
import ./model
import ./surface

test "a box may be a single voxel, which keeps its place" with scenarios {
  with_tool(() => {
    write_file("level", "a..b..c\n")
    expect run_command("level --table - --box 3,0,0,3,0,0")
      == CommandResult { stdout: known_tables.boxed_brick }
  })
}

test "a box picks its layers, and may reach past the level" with scenarios {
  with_tool(() => {
    write_file("level", "###\n\n.\n\n.\n\n##\n\nb\n\n.\n\n.\n\n#\n")
    expect run_command("level --box 0,3,0,015,04,15 -t - --picture box.svg --view nw")
      == CommandResult { stdout: known_tables.boxed_layers }
  })
}

test "a box's table has the shadows of the voxels outside it" with scenarios {
  with_tool(() => {
    write_file("level", "###\n###\n###\n\n##.\n#.#\n.#.\n")
    expect run_command("level --table - --box 1,0,1,2,0,2")
      == CommandResult { stdout: known_tables.boxed_corner }
  })
}

test "a huge box gives the whole table" with scenarios {
  with_tool(() => {
    write_file("level", "##\n\n#\n")
    expect run_command("level --table - --box 0,0,0,999999999,999999999,999999999")
      == CommandResult { stdout: known_tables.step }
  })
}

test "a box's mesh loads in place, with a color from outside the box" with scenarios {
  with_tool(() => {
    write_file("level", "b = #e0906c\n###\n.\n.\n.bbb\n.bbb\n.\n.\n###\n")
    expect run_command("level --mesh - --merge --box 0,0,3,15,63,4")
      == CommandResult { stdout: known_meshes.boxed_slab() }
  })
}

test "a box that misses the level gives a mesh with no quads" with scenarios {
  with_tool(() => {
    write_file("level", "##\n##\n")
    expect run_command("level --mesh - --box 16,0,16,31,63,31")
      == CommandResult { stdout: mesh_model.header(0, 0) }
  })
}

test "a box gives a plain model's table, and the meshes that are made from its rows" (
  seed: u64,
  box_seed: u64,
) with scenarios {
  drawn = model.drawing(seed, 8, material_count: each(1, 2))
  box = drawn.box(box_seed)
  rows = drawn.csv(box)
  with_tool(() => {
    write_file("level", drawn.text)
    expect run_command("level {box.option()} -t out.csv -m out.ply") == CommandResult {}
    expect read_file("out.csv") == rows
    expect read_file("out.ply") == mesh_model.of_table(rows, drawn.colors)
    expect run_command("level {box.option()} -m - --merge")
      == CommandResult { stdout: mesh_model.merged(rows, drawn.colors) }
  })
}

test "merged boxes load side by side as the whole level's surface" (seed: u64) with scenarios {
  drawn = model.drawing(seed, 6, material_count: 1)
  with_tool(() => {
    write_file("level", drawn.text)
    var loaded = surface.Surface()
    for box in ["0,0,0,1,9,2", "2,0,0,9,9,2", "0,0,3,9,1,9", "0,2,3,9,9,9"] {
      for probe, values in surface.of_ply(run_command("level -m - --merge --box {box}").stdout) {
        expect not loaded.has(probe)
        loaded[probe] = values
      }
    }

    expect surface.wraps(loaded, drawn.voxels)
    expect loaded == surface.of_ply(run_command("level -m -").stdout)
  })
}

// All that the options make of the file "level".
fn outputs_with(options: Str) -> List<CommandResult> {
  outcomes = ["-t -", "-p -", "-p - -d --view nw", "-m -", "-m - --merge"].map(
    output => run_command("level {output}{options}")
  )
  expect outcomes.all(outcome => outcome.exit_code == 0)
  outcomes
}

test "a box that holds the whole level changes no output" (seed: u64) with scenarios {
  drawn = model.drawing(seed, 4)
  far = each(3, 999_999_999)
  with_tool(() => {
    write_file("level", drawn.text)
    expect outputs_with(" --box 0,0,0,{far},{far},{far}") == outputs_with("")
  })
}

test "a box that misses the level, or holds only air or buried voxels, gives what air does"
    with scenarios {
  box = each("3,0,0,9,9,9", "0,4,0,9,9,9", "0,0,3,9,9,9", "0,3,0,2,3,2", "1,1,1,1,1,1")
  with_tool(() => {
    write_file("level", ".\n")
    of_air = outputs_with("")
    write_file("level", "###\n###\n###\n\n".repeat(3) + "...\n")
    expect outputs_with(" --box {box}") == of_air
  })
}
