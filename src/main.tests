// These tests run the real main on a simulated machine.
import server/scenarios {
  CommandResult, check_all_or_nothing, check_concurrent, read_file, run_command, write_file,
}
import ./command { all_files, expect_refused, refusal, with_tool }
import ./known_meshes
import ./known_pictures
import ./known_tables
import ./mesh_model
import ./model
import ./pixels
import ./slips { old_picture, old_table }
import ./surface
import ./svg_reader { attribute, floats }

test "the table is saved or printed" with scenarios {
  with_tool(() => {
    expect run_command("lone --table out.csv") == CommandResult {}
    expect read_file("out.csv") == known_tables.lone
    expect run_command("lone -t -") == CommandResult { stdout: known_tables.lone }
    expect run_command("nook -t -").stdout.contains("\n1,0,1,top,#,1,0,1,3,0\n")
  })
}

test "a level's text gives the whole table that a plain model does" (seed: u64) with scenarios {
  drawn = model.drawing(seed, 12)
  with_tool(() => {
    write_file("level", drawn.text)
    expect run_command("level -t -") == CommandResult { stdout: drawn.csv() }
    expect run_command("level -t out.csv") == CommandResult {}
    expect read_file("out.csv") == drawn.csv()
    expect read_file("level") == drawn.text
  })
}

test "a level whose line endings change partway is baked whole, or refused" (seed: u64)
    with scenarios {
  drawn = model.drawing(seed, 3)
  lines = drawn.text.lines()
  ending = each("\r\n", "\r", "\n\r", "\r\r\n")
  with_tool(() => {
    for first_changed in 0..lines.size {
      var text = ""
      for index, line in lines {
        text.add(line + if index < first_changed { "\n" } else { ending })
      }

      write_file("level", text)
      outcome = run_command("level -t -")
      expect (outcome.exit_code, outcome.stdout) == (0, drawn.csv())
        or (outcome.exit_code, outcome.stdout) == (1, "")
    }
  })
}

test "a level of air has a table with no rows" with scenarios {
  with_tool(() => {
    write_file("air", each(".", "..\n"))
    expect run_command("air -t -") == CommandResult { stdout: "{known_tables.lone.lines()[0]}\n" }
  })
}

test "a level that can't be read leaves the old table alone" with scenarios {
  with_tool(() => {
    write_file("out.csv", old_table)
    write_file("bad", "##\n# #\n")
    expect run_command("bad -t out.csv")
      == refusal(1, "bad:2:2: a row can't have spaces, so write . for air")
    write_file("bad", concat(["#", [0xff]]))
    expect run_command("bad -t out.csv")
      == refusal(1, "bad:1:2: a voxel has to be a printable ASCII character")
    expect run_command("gone -t out.csv") == refusal(2, "gone: no such file or folder")
    expect read_file("out.csv") == old_table
  })
}

test "a comment that ends with a lone CR doesn't swallow the rows after it" with scenarios {
  with_tool(() => {
    write_file("out.csv", old_table)
    write_file("mac", "// A step.\r##\r\r#\r")
    expect run_command("mac -t out.csv")
      == refusal(1, "mac:1:11: a line has to end with LF or CR LF, and not CR alone")
    expect read_file("out.csv") == old_table
  })
}

test "one run writes both outputs, and the view changes only the picture" with scenarios {
  with_tool(() => {
    expect run_command("nook -t out.csv -p out.svg") == CommandResult {}
    expect read_file("out.svg") == run_command("nook -p - --view se").stdout
    expect read_file("out.svg") != run_command("nook -p - --view nw").stdout
    expect read_file("out.csv") == run_command("nook -t - --view nw").stdout
  })
}

fn expect_picture(drawn: model.Drawing, option: Str, view: Str) {
  with_tool(() => {
    write_file("level", drawn.text)
    outcome = run_command("level -p -{option}")
    expect outcome.exit_code == 0 and outcome.stderr == ""
    expected = pixels.of_table(drawn.csv(), drawn.colors, view)
    expect pixels.first_difference(pixels.of_svg(outcome.stdout), expected) is none
  })
}

test "the picture is what an engine with a depth buffer would draw from the table" (
  seed: u64,
  view: View,
) with scenarios {
  expect_picture(model.drawing(seed, 7), " --view {view.name}", view.name)
}

test "each view of a larger level is seen from the corner that it names" with scenarios {
  (option, view) = each(
    ("", "se"),
    (" --view se", "se"),
    (" --view sw", "sw"),
    (" --view nw", "nw"),
    (" --view ne", "ne"),
  )
  drawn = model.drawing(1, 24)
  expect drawn.voxels.size > 2000 and 0 < drawn.colors.size
  expect_picture(drawn, option, view)
}

test "an open top is drawn in the color that the level gives it" with scenarios {
  with_tool(() => {
    write_file("brick", "b = #c9694a\nb\n")
    expect run_command("brick -p -").stdout.contains("fill='#c9694a'")
  })
}

test "diagonals are drawn only on request" with scenarios {
  with_tool(() => {
    expect run_command("lone -p -").stdout.count("<line ") == 0
    expect run_command("lone -p - --diagonals").stdout.count("<line ") == 3
  })
}

test "a run with no output is refused" with scenarios {
  with_tool(() => {
    outcome = run_command("lone")
    expect outcome.exit_code == 2
      and outcome.stderr.contains("give at least one of --picture, --table and --mesh")
  })
}

test "an output that can't be written is reported" with scenarios {
  with_tool(() => {
    expect run_command("lone -p gone/out.svg")
      == refusal(3, "the picture wasn't written: gone/out.svg: no such file or folder")
    expect run_command("lone -t gone/out.csv")
      == refusal(3, "the table wasn't written: gone/out.csv: no such file or folder")
    expect run_command("lone -t nook/out.csv")
      == refusal(3, "the table wasn't written: nook/out.csv: it isn't a folder")
  })
}

test "whatever fails, the table is the old one or the new one" with scenarios {
  with_tool(() => {
    write_file("out.csv", old_table)
    check_all_or_nothing("nook -t out.csv")
  })
}

test "whatever fails, the picture is the old one or the new one" with scenarios {
  with_tool(() => {
    write_file("out.svg", old_picture)
    check_all_or_nothing("nook -p out.svg")
  })
}

test "the table is written first, and the picture only after it" with scenarios {
  with_tool(() => {
    expect run_command("lone -t out.csv -p gone/out.svg").exit_code == 3
    expect read_file("out.csv") == known_tables.lone
    expect run_command("lone -t gone/out.csv -p out.svg").exit_code == 3
    expect read_file("out.svg") is none
  })
}

test "two runs that write one table don't mix their rows" with scenarios {
  with_tool(() => check_concurrent("lone -t out.csv", "nook -t out.csv"))
}

test "the mesh is saved or printed" with scenarios {
  with_tool(() => {
    write_file("white", "w = #ffffff\nw\n")
    expect run_command("white --mesh -") == CommandResult { stdout: known_meshes.white_cube() }
    expect run_command("white -m out.ply") == CommandResult {}
    expect read_file("out.ply") == known_meshes.white_cube()
  })
}

test "the view and the diagonals don't affect the mesh" with scenarios {
  with_tool(() => {
    write_file("post", "b = #e0906c\n##\n##\n\nb\n")
    expect run_command("post -m -{each("", " --view nw --diagonals")}")
      == CommandResult { stdout: known_meshes.post() }
  })
}

test "one run writes all three outputs, each as it is alone" (seed: u64) with scenarios {
  drawn = model.drawing(seed, 5)
  with_tool(() => {
    write_file("level", drawn.text)
    expect run_command("level -m out.ply -p out.svg -t out.csv") == CommandResult {}
    expect read_file("out.csv") == drawn.csv()
    expect read_file("out.svg") == run_command("level -p -").stdout
    expect read_file("out.ply") == mesh_model.of_table(drawn.csv(), drawn.colors)
  })
}

test "the mesh is written last" with scenarios {
  with_tool(() => {
    expect run_command("lone -m out.ply {each("-t", "-p")} gone/out").exit_code == 3
    expect read_file("out.ply") is none
    expect run_command("lone -m gone/out.ply -t out.csv -p out.svg")
      == refusal(3, "the mesh wasn't written: gone/out.ply: no such file or folder")
    expect read_file("out.csv") == known_tables.lone
    expect read_file("out.svg") == run_command("lone -p -").stdout
  })
}

test "whatever fails, the mesh is the old one or the new one" with scenarios {
  with_tool(() => {
    write_file("out.ply", known_meshes.post())
    check_all_or_nothing("nook -m out.ply")
  })
}

test "two runs that write one mesh don't mix their quads" with scenarios {
  with_tool(() => check_concurrent("lone -m out.ply", "nook -m out.ply"))
}

test "--merge joins the mesh's faces" with scenarios {
  (text, options, expected) = each(
    ("###\n###\n\n###\n###\n", "--mesh - --merge", known_meshes.merged_box()),
    ("a = #94c46c\nb = #94c46c\n.aa\naaa\naab\n", "--mesh - --merge", known_meshes.merged_lawn()),
    (
      "b = #e0906c\n#####\n#####\n#####\n\nbbbbb\n",
      "--merge --mesh - --table faces.csv",
      known_meshes.merged_wall(),
    ),
    ("...\n", "--mesh - --merge", mesh_model.header(0, 0)),
  )
  with_tool(() => {
    write_file("level", text)
    expect run_command("level {options}") == CommandResult { stdout: expected }
  })
}

// With few characters, more faces join.
test "--merge gives a plain model's rectangles, and changes no other output" (seed: u64)
    with scenarios {
  drawn = model.drawing(seed, 8, material_count: each(1, 2))
  with_tool(() => {
    write_file("level", drawn.text)
    expect run_command("level --merge -m out.ply -p out.svg -t out.csv") == CommandResult {}
    expect read_file("out.ply") == mesh_model.merged(drawn.csv(), drawn.colors)
    expect read_file("out.csv") == drawn.csv()
    expect read_file("out.svg") == run_command("level -p -").stdout
  })
}

test "--merge without --mesh is a wrong option" with scenarios {
  with_tool(() => {
    outcome = run_command("lone {each("--table - ", "--picture - ", "")}--merge")
    expect outcome.exit_code == 2 and outcome.stdout == "" and outcome.stderr.contains("--mesh")
  })
}

test "merged or not, a renderer finds each face once, with the same color and shadow" (seed: u64)
    with scenarios {
  drawn = model.drawing(seed, 7, material_count: each(1, 2))
  with_tool(() => {
    write_file("level", drawn.text)
    plain = surface.of_ply(run_command("level -m -").stdout)
    expect surface.wraps(plain, drawn.voxels)
    expect surface.of_ply(run_command("level -m - --merge").stdout) == plain
  })
}

test "a box may be a single voxel, which keeps its place" with scenarios {
  with_tool(() => {
    write_file("level", "a..b..c\n")
    expect run_command("level --table - --box 3,0,0,3,0,0")
      == CommandResult { stdout: known_tables.boxed_brick }
  })
}

test "a box picks its layers, and may reach past the level" with scenarios {
  with_tool(() => {
    write_file("level", "###\n\n.\n\n.\n\n##\n\nb\n\n.\n\n.\n\n#\n")
    expect run_command("level --box 0,3,0,015,04,15 -t - --picture box.svg --view nw")
      == CommandResult { stdout: known_tables.boxed_layers }
  })
}

test "a huge box gives the whole table" with scenarios {
  with_tool(() => {
    write_file("level", "##\n\n#\n")
    expect run_command("level --table - --box 0,0,0,999999999,999999999,999999999")
      == CommandResult { stdout: known_tables.step }
  })
}

test "a box's mesh loads in place, with a color from outside the box" with scenarios {
  with_tool(() => {
    write_file("level", "b = #e0906c\n###\n.\n.\n.bbb\n.bbb\n.\n.\n###\n")
    expect run_command("level --mesh - --merge --box 0,0,3,15,63,4")
      == CommandResult { stdout: known_meshes.boxed_slab() }
  })
}

test "a box that misses the level gives a mesh with no quads" with scenarios {
  with_tool(() => {
    write_file("level", "##\n##\n")
    expect run_command("level --mesh - --box 16,0,16,31,63,31")
      == CommandResult { stdout: mesh_model.header(0, 0) }
  })
}

test "a wrong box is a wrong option, and nothing is written" with scenarios {
  box = each("0,0,2,5,5,1", "0,0,0,15,15", "-1,0,0,1,1,1", "0,0,0,1,1,1000000000", "")
  with_tool(() => {
    outcome = run_command("lone --table - --mesh out.ply --box{each(" ", "=")}{box}")
    expect outcome.exit_code == 2 and outcome.stdout == "" and outcome.stderr.contains("--box")
    expect read_file("out.ply") is none
  })
}

test "a mistake that's outside the box is still refused" with scenarios {
  with_tool(() => {
    write_file("bad", "#\n.\n.\n# #\n")
    expect run_command("bad --table - --box 0,0,0,0,0,0")
      == refusal(1, "bad:4:2: a row can't have spaces, so write . for air")
  })
}

test "a box gives a plain model's table, and the meshes that are made from its rows" (
  seed: u64,
  box_seed: u64,
) with scenarios {
  drawn = model.drawing(seed, 8, material_count: each(1, 2))
  chunk = drawn.chunk(box_seed)
  rows = drawn.csv(chunk)
  with_tool(() => {
    write_file("level", drawn.text)
    expect run_command("level {chunk.option()} -t out.csv -m out.ply") == CommandResult {}
    expect read_file("out.csv") == rows
    expect read_file("out.ply") == mesh_model.of_table(rows, drawn.colors)
    expect run_command("level {chunk.option()} -m - --merge")
      == CommandResult { stdout: mesh_model.merged(rows, drawn.colors) }
  })
}

test "merged chunks load side by side as the whole level's surface" (seed: u64) with scenarios {
  drawn = model.drawing(seed, 6, material_count: 1)
  with_tool(() => {
    write_file("level", drawn.text)
    var loaded = surface.Surface()
    for box in ["0,0,0,1,9,2", "2,0,0,9,9,2", "0,0,3,9,1,9", "0,2,3,9,9,9"] {
      for probe, values in surface.of_ply(run_command("level -m - --merge --box {box}").stdout) {
        expect not loaded.has(probe)
        loaded[probe] = values
      }
    }

    expect surface.wraps(loaded, drawn.voxels)
    expect loaded == surface.of_ply(run_command("level -m -").stdout)
  })
}

// All that the options make of the file "level".
fn outputs_with(options: Str) -> List<CommandResult> {
  outcomes = ["-t -", "-p -", "-p - -d --view nw", "-m -", "-m - --merge"].map(
    output => run_command("level {output}{options}")
  )
  expect outcomes.all(outcome => outcome.exit_code == 0)
  outcomes
}

test "a box that holds the whole level changes no output" (seed: u64) with scenarios {
  drawn = model.drawing(seed, 4)
  far = each(3, 999_999_999)
  with_tool(() => {
    write_file("level", drawn.text)
    expect outputs_with(" --box 0,0,0,{far},{far},{far}") == outputs_with("")
  })
}

test "a box that misses the level, or holds only air or buried voxels, gives what air does"
    with scenarios {
  box = each("3,0,0,9,9,9", "0,4,0,9,9,9", "0,0,3,9,9,9", "0,3,0,2,3,2", "1,1,1,1,1,1")
  with_tool(() => {
    write_file("level", ".\n")
    of_air = outputs_with("")
    write_file("level", "###\n###\n###\n\n".repeat(3) + "...\n")
    expect outputs_with(" --box {box}") == of_air
  })
}

test "a box's picture is what an engine would draw from the box's table" (
  seed: u64,
  box_seed: u64,
  view: View,
) with scenarios {
  drawn = model.drawing(seed, 7)
  chunk = drawn.chunk(box_seed)
  with_tool(() => {
    write_file("level", drawn.text)
    outcome = run_command("level -p - --view {view.name} {chunk.option()}")
    expect outcome.exit_code == 0 and outcome.stderr == ""
    expected = pixels.of_table(drawn.csv(chunk), drawn.colors, view.name, culls: true)
    expect pixels.first_difference(pixels.of_svg(outcome.stdout), expected) is none
  })
}

test "a box is drawn and framed as if it were alone, even where the level would hide it"
    with scenarios {
  with_tool(() => {
    write_file("alone", "....\n...b\n")
    write_file("hidden", "#...\n...b\n\n.\n\n.\n.\n.\n.....#\n")
    expect run_command("hidden -p -").stdout.count("<use ") == 2 * 3  // b isn't drawn.
    svg = run_command("hidden -p - --box 2,0,0,9,1,9").stdout
    expect svg == run_command("alone -p -").stdout
    expect floats(attribute(svg, "viewBox")) == [-4.29, 0.0, 119.43, 128.0]
  })
}

test "a box whose faces all look away has an empty picture" with scenarios {
  with_tool(() => {
    write_file("air", ".\n")
    expect run_command("nook -t - --box 0,0,0,0,0,0").stdout.lines().size == 1 + 3
    expect run_command("nook -p - --box 0,0,0,0,0,0") == run_command("air -p -")
  })
}

test "a level with no rows doesn't replace a good mesh" with scenarios {
  text = each("", "// Made by a script.\nb = #e0906c\n\n")
  with_tool(() => {
    write_file("level.txt", text)
    write_file("level.ply", known_meshes.post())
    expect_refused("level.txt --mesh level.ply", 1, "level.txt: the level has no rows")
    expect_refused("level.txt --table -", 1, "level.txt: the level has no rows")
  })
}

test "an option with a value can't be given twice, however it's spelled" with scenarios {
  (options, name) = each(
    ("-t a.csv -t b.csv", "--table"),
    ("-t a.csv --table -", "--table"),
    ("-ta.csv --table=a.csv", "--table"),
    ("-p a.svg -t - -dp a.svg", "--picture"),
    ("--mesh a.ply --merge -m b.ply", "--mesh"),
    ("--table - --box junk --box 1,0,0,1,0,0", "--box"),
    ("--table - --box=1,0,0,1,0,0 --box 1,0,0,1,0,0", "--box"),
    ("-p - --view se --view se", "--view"),
    ("--view=up -p a.svg --view nw", "--view"),
  )
  with_tool(() => expect_refused("lone {options}", 2, "{name} was given twice (see --help)"))
}

test "repeating --merge or --diagonals is harmless" with scenarios {
  with_tool(() => {
    expect run_command("nook --merge -m - --merge") == run_command("nook -m - --merge")
    expect run_command("nook -dd -p - --diagonals") == run_command("nook -p - -d")
  })
}

test "a box's table has the shadows of the voxels outside it" with scenarios {
  with_tool(() => {
    write_file("level", "###\n###\n###\n\n##.\n#.#\n.#.\n")
    expect run_command("level --table - --box 1,0,1,2,0,2")
      == CommandResult { stdout: known_tables.boxed_corner }
  })
}

test "a level may have odd characters, CR LF, and a comment inside a layer" with scenarios {
  text =
    "// Odd characters.\r\n\r\n,  \r\n// This ends no layer.\r\n.\"\r\n\r\n\r\n.\r\n\r\n.\r\n=\r\n"
  with_tool(() => {
    write_file("level", text)
    expect run_command("level -t -") == CommandResult { stdout: known_tables.odd_characters }
  })
}

test "a picture's text is the same from one release to the next" with scenarios {
  (text, options, expected) = each(
    ("b = #e0906c\n##\n#b\n\n#\n", "--diagonals --box 1,0,1,1,0,1", known_pictures.boxed_brick),
    ("b = #e0906c\n#b\n", "--view nw", known_pictures.pair_from_nw),
  )
  with_tool(() => {
    write_file("level", text)
    expect run_command("level --picture - {options}") == CommandResult { stdout: expected }
  })
}

test "a table that was printed stays printed when the picture can't be written" with scenarios {
  with_tool(() => {
    before = all_files()
    expect run_command("lone --mesh out.ply --picture gone/out.svg --table -") == CommandResult {
      ..refusal(3, "the picture wasn't written: gone/out.svg: no such file or folder"),
      stdout: known_tables.lone,
    }

    expect all_files() == before
  })
}
