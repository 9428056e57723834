// Tests the mesh that the command writes, merged or not.
import server/scenarios { CommandResult, read_file, run_command, write_file }
import ./command { with_tool }
import ./known_meshes
import ./mesh_model
import ./model
import ./surface

test "the mesh is saved or printed" with scenarios {
  with_tool(() => {
    write_file("white", "w = #ffffff\nw\n")
    expect run_command("white --mesh -") == CommandResult { stdout: known_meshes.white_cube() }
    expect run_command("white -m out.ply") == CommandResult {}
    expect read_file("out.ply") == known_meshes.white_cube()
  })
}

test "the view and the diagonals don't affect the mesh" with scenarios {
  with_tool(() => {
    write_file("post", "b = #e0906c\n##\n##\n\nb\n")
    expect run_command("post -m -{each("", " --view nw --diagonals")}")
      == CommandResult { stdout: known_meshes.post() }
  })
}

test "--merge joins the mesh's faces" with scenarios {
  (text, options, expected) = each(
    ("###\n###\n\n###\n###\n", "--mesh - --merge", known_meshes.merged_box()),
    ("a = #94c46c\nb = #94c46c\n.aa\naaa\naab\n", "--mesh - --merge", known_meshes.merged_lawn()),
    (
      "b = #e0906c\n#####\n#####\n#####\n\nbbbbb\n",
      "--merge --mesh - --table faces.csv",
      known_meshes.merged_wall(),
    ),
    ("...\n", "--mesh - --merge", mesh_model.header(0, 0)),
  )
  with_tool(() => {
    write_file("level", text)
    expect run_command("level {options}") == CommandResult { stdout: expected }
  })
}

// With few characters, more faces join.
test "--merge gives a plain model's rectangles, and changes no other output" (seed: u64)
    with scenarios {
  drawn = model.drawing(seed, 8, material_count: each(1, 2))
  with_tool(() => {
    write_file("level", drawn.text)
    expect run_command("level --merge -m out.ply -p out.svg -t out.csv") == CommandResult {}
    expect read_file("out.ply") == mesh_model.merged(drawn.csv(), drawn.colors)
    expect read_file("out.csv") == drawn.csv()
    expect read_file("out.svg") == run_command("level -p -").stdout
  })
}

test "merged or not, a renderer finds each face once, with the same color and shadow" (seed: u64)
    with scenarios {
  drawn = model.drawing(seed, 7, material_count: each(1, 2))
  with_tool(() => {
    write_file("level", drawn.text)
    plain = surface.of_ply(run_command("level -m -").stdout)
    expect surface.wraps(plain, drawn.voxels)
    expect surface.of_ply(run_command("level -m - --merge").stdout) == plain
  })
}
