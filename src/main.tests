// These tests run the real main on a simulated machine.
import file_details
import server/scenarios {
  CommandResult, check_all_or_nothing, check_concurrent, main_host, read_file, run_command,
  remove_file, set_disk_fault, start_command, write_file,
}
import ./known_meshes
import ./known_pictures
import ./known_tables
import ./mesh_model
import ./model
import ./pixels
import ./slips { Kind, Slip, kind_of, old_picture, old_table }
import ./surface
import ./svg_reader { attribute, floats }

fn with_tool(scene: fn()) {
  scenarios.run(
    main,
    autostart: false,
    files: [("lone", ".#\n"), ("nook", "##\n##\n\n##\n#.\n")],
    scene,
  )
}

fn refusal(exit_code: u8, message: Str) -> CommandResult {
  CommandResult { exit_code, stderr: "aobake: {message}\n" }
}

test "the table is saved or printed" with scenarios {
  with_tool(() => {
    expect run_command("lone --table out.csv") == CommandResult {}
    expect read_file("out.csv") == known_tables.lone
    expect run_command("lone -t -") == CommandResult { stdout: known_tables.lone }
    expect run_command("nook -t -").stdout.contains("\n1,0,1,top,#,1,0,1,3,0\n")
  })
}

test "a level's text gives the whole table that a plain model does" (seed: u64) with scenarios {
  drawn = model.drawing(seed, 12)
  with_tool(() => {
    write_file("level", drawn.text)
    expect run_command("level -t -") == CommandResult { stdout: drawn.csv() }
    expect run_command("level -t out.csv") == CommandResult {}
    expect read_file("out.csv") == drawn.csv()
    expect read_file("level") == drawn.text
  })
}

test "a level whose line endings change partway is baked whole, or refused" (seed: u64)
    with scenarios {
  drawn = model.drawing(seed, 3)
  lines = drawn.text.lines()
  ending = each("\r\n", "\r", "\n\r", "\r\r\n")
  with_tool(() => {
    for first_changed in 0..lines.size {
      var text = ""
      for index, line in lines {
        text.add(line + if index < first_changed { "\n" } else { ending })
      }

      write_file("level", text)
      outcome = run_command("level -t -")
      expect (outcome.exit_code, outcome.stdout) == (0, drawn.csv())
        or (outcome.exit_code, outcome.stdout) == (1, "")
    }
  })
}

test "a level of air has a table with no rows" with scenarios {
  with_tool(() => {
    write_file("air", each(".", "..\n"))
    expect run_command("air -t -") == CommandResult { stdout: "{known_tables.lone.lines()[0]}\n" }
  })
}

test "a level that can't be read leaves the old table alone" with scenarios {
  with_tool(() => {
    write_file("out.csv", old_table)
    write_file("bad", "##\n# #\n")
    expect run_command("bad -t out.csv")
      == refusal(1, "bad:2:2: a row can't have spaces, so write . for air")
    write_file("bad", concat(["#", [0xff]]))
    expect run_command("bad -t out.csv")
      == refusal(1, "bad:1:2: a voxel has to be a printable ASCII character")
    expect run_command("gone -t out.csv") == refusal(2, "gone: no such file or folder")
    expect read_file("out.csv") == old_table
  })
}

test "a comment that ends with a lone CR doesn't swallow the rows after it" with scenarios {
  with_tool(() => {
    write_file("out.csv", old_table)
    write_file("mac", "// A step.\r##\r\r#\r")
    expect run_command("mac -t out.csv")
      == refusal(1, "mac:1:11: a line has to end with LF or CR LF, and not CR alone")
    expect read_file("out.csv") == old_table
  })
}

test "the level is never overwritten" with scenarios {
  with_tool(() => {
    expect run_command("lone -t {each("lone", "./lone")}")
      == refusal(2, "--table would overwrite the level")
    expect run_command("lone -p ./lone") == refusal(2, "--picture would overwrite the level")
    expect run_command("lone --table - --mesh ./lone")
      == refusal(2, "--mesh would overwrite the level")
    expect read_file("lone") == ".#\n"
  })
}

test "a refused picture leaves the table unwritten too" with scenarios {
  with_tool(() => {
    expect run_command("lone -t out.csv -p lone")
      == refusal(2, "--picture would overwrite the level")
    expect read_file("out.csv") is none
  })
}

test "the picture never overwrites the table" with scenarios {
  with_tool(() => {
    expect run_command("lone {each("-t out -p out", "-t out -p ./out", "-t - -p -")}")
      == refusal(2, "--picture and --table can't go to the same place")
    expect read_file("out") is none
  })
}

test "a table in a missing folder isn't called a clash with the picture" with scenarios {
  with_tool(() => {
    expect run_command("lone -t out/t.csv -p out")
      == refusal(3, "the table wasn't written: out/t.csv: no such file or folder")
  })
}

// Ways to name an output, each with the plain name of its file. Only dir/old exists.
const output_names: List<(Text, Text)> = [
  ("new", "new"),
  ("./new", "new"),
  ("dir/../new", "new"),
  ("newer", "newer"),
  ("new/below", "new/below"),
  ("dir/new", "dir/new"),
  ("dir//new", "dir/new"),
  ("dir/old", "dir/old"),
  ("./dir/old", "dir/old"),
]

test "the outputs clash exactly when they're one file" with scenarios {
  (table_name, table_file) = output_names[each(0..output_names.size)]
  (picture_name, picture_file) = output_names[each(0..output_names.size)]
  with_tool(() => {
    write_file("dir/old", "")
    outcome = run_command("lone -t {table_name} -p {picture_name}")
    if table_file == picture_file {
      expect outcome == refusal(2, "--picture and --table can't go to the same place")
    } else if table_file == "new/below" or picture_file == "new/below" {
      expect outcome.exit_code == 3
    } else {
      expect outcome == CommandResult {}
      expect read_file(table_file) == known_tables.lone
      expect read_file(picture_file) == run_command("lone -p -").stdout
    }
  })
}

test "one run writes both outputs, and the view changes only the picture" with scenarios {
  with_tool(() => {
    expect run_command("nook -t out.csv -p out.svg") == CommandResult {}
    expect read_file("out.svg") == run_command("nook -p - --view se").stdout
    expect read_file("out.svg") != run_command("nook -p - --view nw").stdout
    expect read_file("out.csv") == run_command("nook -t - --view nw").stdout
  })
}

fn expect_picture(drawn: model.Drawing, option: Str, view: Str) {
  with_tool(() => {
    write_file("level", drawn.text)
    outcome = run_command("level -p -{option}")
    expect outcome.exit_code == 0 and outcome.stderr == ""
    expected = pixels.of_table(drawn.csv(), drawn.colors, view)
    expect pixels.first_difference(pixels.of_svg(outcome.stdout), expected) is none
  })
}

test "the picture is what an engine with a depth buffer would draw from the table" (
  seed: u64,
  view: View,
) with scenarios {
  expect_picture(model.drawing(seed, 7), " --view {view.name}", view.name)
}

test "each view of a larger level is seen from the corner that it names" with scenarios {
  (option, view) = each(
    ("", "se"),
    (" --view se", "se"),
    (" --view sw", "sw"),
    (" --view nw", "nw"),
    (" --view ne", "ne"),
  )
  drawn = model.drawing(1, 24)
  expect drawn.voxels.size > 2000 and 0 < drawn.colors.size
  expect_picture(drawn, option, view)
}

test "an open top is drawn in the color that the level gives it" with scenarios {
  with_tool(() => {
    write_file("brick", "b = #c9694a\nb\n")
    expect run_command("brick -p -").stdout.contains("fill='#c9694a'")
  })
}

test "diagonals are drawn only on request" with scenarios {
  with_tool(() => {
    expect run_command("lone -p -").stdout.count("<line ") == 0
    expect run_command("lone -p - --diagonals").stdout.count("<line ") == 3
  })
}

test "a run with no output is refused" with scenarios {
  with_tool(() => {
    outcome = run_command("lone")
    expect outcome.exit_code == 2
      and outcome.stderr.contains("give at least one of --picture, --table and --mesh")
  })
}

test "an output that can't be written is reported" with scenarios {
  with_tool(() => {
    expect run_command("lone -p gone/out.svg")
      == refusal(3, "the picture wasn't written: gone/out.svg: no such file or folder")
    expect run_command("lone -t gone/out.csv")
      == refusal(3, "the table wasn't written: gone/out.csv: no such file or folder")
    expect run_command("lone -t nook/out.csv")
      == refusal(3, "the table wasn't written: nook/out.csv: it isn't a folder")
  })
}

test "whatever fails, the table is the old one or the new one" with scenarios {
  with_tool(() => {
    write_file("out.csv", old_table)
    check_all_or_nothing("nook -t out.csv")
  })
}

test "whatever fails, the picture is the old one or the new one" with scenarios {
  with_tool(() => {
    write_file("out.svg", old_picture)
    check_all_or_nothing("nook -p out.svg")
  })
}

test "the table is written first, and the picture only after it" with scenarios {
  with_tool(() => {
    expect run_command("lone -t out.csv -p gone/out.svg").exit_code == 3
    expect read_file("out.csv") == known_tables.lone
    expect run_command("lone -t gone/out.csv -p out.svg").exit_code == 3
    expect read_file("out.svg") is none
  })
}

test "two runs that write one table don't mix their rows" with scenarios {
  with_tool(() => check_concurrent("lone -t out.csv", "nook -t out.csv"))
}

test "the mesh is saved or printed" with scenarios {
  with_tool(() => {
    write_file("white", "w = #ffffff\nw\n")
    expect run_command("white --mesh -") == CommandResult { stdout: known_meshes.white_cube() }
    expect run_command("white -m out.ply") == CommandResult {}
    expect read_file("out.ply") == known_meshes.white_cube()
  })
}

test "the view and the diagonals don't affect the mesh" with scenarios {
  with_tool(() => {
    write_file("post", "b = #e0906c\n##\n##\n\nb\n")
    expect run_command("post -m -{each("", " --view nw --diagonals")}")
      == CommandResult { stdout: known_meshes.post() }
  })
}

test "one run writes all three outputs, each as it is alone" (seed: u64) with scenarios {
  drawn = model.drawing(seed, 5)
  with_tool(() => {
    write_file("level", drawn.text)
    expect run_command("level -m out.ply -p out.svg -t out.csv") == CommandResult {}
    expect read_file("out.csv") == drawn.csv()
    expect read_file("out.svg") == run_command("level -p -").stdout
    expect read_file("out.ply") == mesh_model.of_table(drawn.csv(), drawn.colors)
  })
}

test "the mesh never overwrites another output, and then nothing is written" with scenarios {
  (options, other) = each(
    ("-t out -m ./out", "--table"),
    ("-t out -p third -m out", "--table"),
    ("-t - -m -", "--table"),
    ("-p out -m ./out", "--picture"),
    ("-t third -p out -m out", "--picture"),
    ("-t third -p - -m -", "--picture"),
  )
  with_tool(() => {
    expect run_command("lone {options}")
      == refusal(2, "--mesh and {other} can't go to the same place")
    expect read_file("out") is none and read_file("third") is none
  })
}

test "the mesh is written last" with scenarios {
  with_tool(() => {
    expect run_command("lone -m out.ply {each("-t", "-p")} gone/out").exit_code == 3
    expect read_file("out.ply") is none
    expect run_command("lone -m gone/out.ply -t out.csv -p out.svg")
      == refusal(3, "the mesh wasn't written: gone/out.ply: no such file or folder")
    expect read_file("out.csv") == known_tables.lone
    expect read_file("out.svg") == run_command("lone -p -").stdout
  })
}

test "whatever fails, the mesh is the old one or the new one" with scenarios {
  with_tool(() => {
    write_file("out.ply", known_meshes.post())
    check_all_or_nothing("nook -m out.ply")
  })
}

test "two runs that write one mesh don't mix their quads" with scenarios {
  with_tool(() => check_concurrent("lone -m out.ply", "nook -m out.ply"))
}

test "--merge joins the mesh's faces" with scenarios {
  (text, options, expected) = each(
    ("###\n###\n\n###\n###\n", "--mesh - --merge", known_meshes.merged_box()),
    ("a = #94c46c\nb = #94c46c\n.aa\naaa\naab\n", "--mesh - --merge", known_meshes.merged_lawn()),
    (
      "b = #e0906c\n#####\n#####\n#####\n\nbbbbb\n",
      "--merge --mesh - --table faces.csv",
      known_meshes.merged_wall(),
    ),
    ("...\n", "--mesh - --merge", mesh_model.header(0, 0)),
  )
  with_tool(() => {
    write_file("level", text)
    expect run_command("level {options}") == CommandResult { stdout: expected }
  })
}

// With few characters, more faces join.
test "--merge gives a plain model's rectangles, and changes no other output" (seed: u64)
    with scenarios {
  drawn = model.drawing(seed, 8, material_count: each(1, 2))
  with_tool(() => {
    write_file("level", drawn.text)
    expect run_command("level --merge -m out.ply -p out.svg -t out.csv") == CommandResult {}
    expect read_file("out.ply") == mesh_model.merged(drawn.csv(), drawn.colors)
    expect read_file("out.csv") == drawn.csv()
    expect read_file("out.svg") == run_command("level -p -").stdout
  })
}

test "--merge without --mesh is a wrong option" with scenarios {
  with_tool(() => {
    outcome = run_command("lone {each("--table - ", "--picture - ", "")}--merge")
    expect outcome.exit_code == 2 and outcome.stdout == "" and outcome.stderr.contains("--mesh")
  })
}

test "merged or not, a renderer finds each face once, with the same color and shadow" (seed: u64)
    with scenarios {
  drawn = model.drawing(seed, 7, material_count: each(1, 2))
  with_tool(() => {
    write_file("level", drawn.text)
    plain = surface.of_ply(run_command("level -m -").stdout)
    expect surface.wraps(plain, drawn.voxels)
    expect surface.of_ply(run_command("level -m - --merge").stdout) == plain
  })
}

test "a box may be a single voxel, which keeps its place" with scenarios {
  with_tool(() => {
    write_file("level", "a..b..c\n")
    expect run_command("level --table - --box 3,0,0,3,0,0")
      == CommandResult { stdout: known_tables.boxed_brick }
  })
}

test "a box picks its layers, and may reach past the level" with scenarios {
  with_tool(() => {
    write_file("level", "###\n\n.\n\n.\n\n##\n\nb\n\n.\n\n.\n\n#\n")
    expect run_command("level --box 0,3,0,015,04,15 -t - --picture box.svg --view nw")
      == CommandResult { stdout: known_tables.boxed_layers }
  })
}

test "a huge box gives the whole table" with scenarios {
  with_tool(() => {
    write_file("level", "##\n\n#\n")
    expect run_command("level --table - --box 0,0,0,999999999,999999999,999999999")
      == CommandResult { stdout: known_tables.step }
  })
}

test "a box's mesh loads in place, with a color from outside the box" with scenarios {
  with_tool(() => {
    write_file("level", "b = #e0906c\n###\n.\n.\n.bbb\n.bbb\n.\n.\n###\n")
    expect run_command("level --mesh - --merge --box 0,0,3,15,63,4")
      == CommandResult { stdout: known_meshes.boxed_slab() }
  })
}

test "a box that misses the level gives a mesh with no quads" with scenarios {
  with_tool(() => {
    write_file("level", "##\n##\n")
    expect run_command("level --mesh - --box 16,0,16,31,63,31")
      == CommandResult { stdout: mesh_model.header(0, 0) }
  })
}

test "a wrong box is a wrong option, and nothing is written" with scenarios {
  box = each("0,0,2,5,5,1", "0,0,0,15,15", "-1,0,0,1,1,1", "0,0,0,1,1,1000000000", "")
  with_tool(() => {
    outcome = run_command("lone --table - --mesh out.ply --box{each(" ", "=")}{box}")
    expect outcome.exit_code == 2 and outcome.stdout == "" and outcome.stderr.contains("--box")
    expect read_file("out.ply") is none
  })
}

test "a mistake that's outside the box is still refused" with scenarios {
  with_tool(() => {
    write_file("bad", "#\n.\n.\n# #\n")
    expect run_command("bad --table - --box 0,0,0,0,0,0")
      == refusal(1, "bad:4:2: a row can't have spaces, so write . for air")
  })
}

test "a box gives a plain model's table, and the meshes that are made from its rows" (
  seed: u64,
  box_seed: u64,
) with scenarios {
  drawn = model.drawing(seed, 8, material_count: each(1, 2))
  chunk = drawn.chunk(box_seed)
  rows = drawn.csv(chunk)
  with_tool(() => {
    write_file("level", drawn.text)
    expect run_command("level {chunk.option()} -t out.csv -m out.ply") == CommandResult {}
    expect read_file("out.csv") == rows
    expect read_file("out.ply") == mesh_model.of_table(rows, drawn.colors)
    expect run_command("level {chunk.option()} -m - --merge")
      == CommandResult { stdout: mesh_model.merged(rows, drawn.colors) }
  })
}

test "merged chunks load side by side as the whole level's surface" (seed: u64) with scenarios {
  drawn = model.drawing(seed, 6, material_count: 1)
  with_tool(() => {
    write_file("level", drawn.text)
    var loaded = surface.Surface()
    for box in ["0,0,0,1,9,2", "2,0,0,9,9,2", "0,0,3,9,1,9", "0,2,3,9,9,9"] {
      for probe, values in surface.of_ply(run_command("level -m - --merge --box {box}").stdout) {
        expect not loaded.has(probe)
        loaded[probe] = values
      }
    }

    expect surface.wraps(loaded, drawn.voxels)
    expect loaded == surface.of_ply(run_command("level -m -").stdout)
  })
}

// All that the options make of the file "level".
fn outputs_with(options: Str) -> List<CommandResult> {
  outcomes = ["-t -", "-p -", "-p - -d --view nw", "-m -", "-m - --merge"].map(
    output => run_command("level {output}{options}")
  )
  expect outcomes.all(outcome => outcome.exit_code == 0)
  outcomes
}

test "a box that holds the whole level changes no output" (seed: u64) with scenarios {
  drawn = model.drawing(seed, 4)
  far = each(3, 999_999_999)
  with_tool(() => {
    write_file("level", drawn.text)
    expect outputs_with(" --box 0,0,0,{far},{far},{far}") == outputs_with("")
  })
}

test "a box that misses the level, or holds only air or buried voxels, gives what air does"
    with scenarios {
  box = each("3,0,0,9,9,9", "0,4,0,9,9,9", "0,0,3,9,9,9", "0,3,0,2,3,2", "1,1,1,1,1,1")
  with_tool(() => {
    write_file("level", ".\n")
    of_air = outputs_with("")
    write_file("level", "###\n###\n###\n\n".repeat(3) + "...\n")
    expect outputs_with(" --box {box}") == of_air
  })
}

test "a box's picture is what an engine would draw from the box's table" (
  seed: u64,
  box_seed: u64,
  view: View,
) with scenarios {
  drawn = model.drawing(seed, 7)
  chunk = drawn.chunk(box_seed)
  with_tool(() => {
    write_file("level", drawn.text)
    outcome = run_command("level -p - --view {view.name} {chunk.option()}")
    expect outcome.exit_code == 0 and outcome.stderr == ""
    expected = pixels.of_table(drawn.csv(chunk), drawn.colors, view.name, culls: true)
    expect pixels.first_difference(pixels.of_svg(outcome.stdout), expected) is none
  })
}

test "a box is drawn and framed as if it were alone, even where the level would hide it"
    with scenarios {
  with_tool(() => {
    write_file("alone", "....\n...b\n")
    write_file("hidden", "#...\n...b\n\n.\n\n.\n.\n.\n.....#\n")
    expect run_command("hidden -p -").stdout.count("<use ") == 2 * 3  // b isn't drawn.
    svg = run_command("hidden -p - --box 2,0,0,9,1,9").stdout
    expect svg == run_command("alone -p -").stdout
    expect floats(attribute(svg, "viewBox")) == [-4.29, 0.0, 119.43, 128.0]
  })
}

test "a box whose faces all look away has an empty picture" with scenarios {
  with_tool(() => {
    write_file("air", ".\n")
    expect run_command("nook -t - --box 0,0,0,0,0,0").stdout.lines().size == 1 + 3
    expect run_command("nook -p - --box 0,0,0,0,0,0") == run_command("air -p -")
  })
}

// The fake disk keeps a removed file under a key with a NUL, until a power cut can't bring it back.
fn all_files() -> Map<Text, List<u8>> {
  var files = main_host().edit_disk(disk => copy disk.files)
  files.retain((name, _) => not name.has(0))
  files
}

// A refused run prints only its message, leaves every file as it was, and makes no new one.
fn expect_refused(arguments: Str, exit_code: u8, message: Str) {
  before = all_files()
  expect run_command(arguments) == refusal(exit_code, message)
  expect all_files() == before
}

test "forgetting the mesh's name doesn't replace another level" with scenarios {
  with_tool(() => {
    write_file("a.txt", "b = #e0906c\n#b\n")
    write_file("b.txt", "#\n")
    expect_refused("--mesh a.txt b.txt", 2, "--mesh would replace a.txt, which isn't a mesh")
    expect run_command("a.txt --table -") == CommandResult { stdout: known_tables.pair }
  })
}

test "swapping the level and its table doesn't replace the level" with scenarios {
  with_tool(() => {
    write_file("level.txt", "#\n")
    expect run_command("level.txt --table level.csv") == CommandResult {}
    expect_refused(
      "level.csv --table level.txt --mesh -",
      2,
      "--table would replace level.txt, which isn't a table",
    )
  })
}

test "an empty file is replaced, and so is a mesh with CR LF" with scenarios {
  with_tool(() => {
    write_file("level.txt", "#\n\nb\n")
    write_file("old.ply", mesh_model.header(0, 0).replace("\n", "\r\n"))
    write_file("empty.svg", "")
    expect run_command("level.txt --mesh old.ply --picture empty.svg --table - --merge --merge")
      == CommandResult { stdout: known_tables.stack }
    expect read_file("old.ply") == mesh_model.merged(known_tables.stack, Map())
    expect read_file("empty.svg") == run_command("level.txt -p -").stdout
  })
}

fn make_link(target: Str, at: Str) {
  main_host().run_function(() => {
    file_details.make_symlink_below(io.Folder.open_to_edit("."), at, target) catch e {
      panic("no link: {e}")
    }
  })
}

// Checks the rules in NOTES.md that keep a slip from losing the user's work.
fn expect_no_loss(slip: Slip) {
  for name, contents in slip.files { write_file(name, contents) }
  for name, target in slip.links { make_link(target, name) }
  before = all_files()
  outcome = run_command(slip.arguments())
  after = all_files()
  for name, was in before {
    now = after.get(name) else {
      expect name.ends_with(".saving~")
      continue
    }

    if was.size > 0 and now != was {
      expect kind_of(was) is not none and kind_of(was) == kind_of(now)
    }
  }

  if outcome.exit_code != 0 {
    expect outcome.exit_code is 1 | 2 and after == before
    return
  }

  level_name = slip.file_behind(slip.level)
  expect read_file(level_name) == slip.files[level_name]
  for (kind, name) in slip.outputs {
    expect read_file(slip.file_behind(name)) == run_command("{slip.level} {kind.option} -").stdout
  }
}

test "no slip on the command line loses any work" (seed: u64) with scenarios {
  with_tool(() => expect_no_loss(slips.draw(seed, ["a", "b", "c", "d", "e", "f"])))
}

// Each way to cut an old output short near its start, or to change one byte there.
fn near_misses(output: Str) -> List<Text> {
  var texts = List<Text>()
  for at in 0..min(output.size, 44) {
    texts.push(output[..at])
    texts.push(output[..at] + "?" + output[at + 1..])
  }

  texts
}

test "an output replaces exactly the files that are empty or start as it does" with scenarios {
  kind = each(Kind.all)
  output = each(old_table, old_picture, "ply\nformat ascii 1.0\n", "ply\r\nformat ascii 1.0\r\n")
  name = each("old", "link")
  with_tool(() => {
    make_link("old", "link")
    fresh = run_command("lone {kind.option} -").stdout
    for contents in near_misses(output) {
      write_file("old", contents)
      outcome = run_command("lone {kind.option} {name}")
      if contents.is_empty() or kind_of(contents) == kind {
        expect outcome == CommandResult {} and read_file("old") == fresh
      } else {
        expect outcome.exit_code == 2 and read_file("old") == contents
        expect outcome.stderr.starts_with("aobake: {kind.option} would replace {name}, ")
      }
    }
  })
}

test "another file is refused before any output is written or printed" with scenarios {
  (options, message) = each(
    ("-t - -p new -m nook", "--mesh would replace nook, which isn't a mesh"),
    ("-t new -p old.csv -m -", "--picture would replace old.csv, which isn't a picture"),
    ("-t old.csv -m nook", "--mesh would replace nook, which isn't a mesh"),
  )
  with_tool(() => {
    write_file("old.csv", old_table)
    expect_refused("lone {options}", 2, message)
  })
}

test "the other refusals come before that of another file" with scenarios {
  with_tool(() => {
    write_file("bad", "# #\n")
    expect_refused("bad -t nook", 1, "bad:1:2: a row can't have spaces, so write . for air")
    expect_refused("gone -t nook", 2, "gone: no such file or folder")
    expect_refused("lone -t nook -m lone", 2, "--mesh would overwrite the level")
    expect_refused(
      "lone -t nook -p out -m out",
      2,
      "--mesh and --picture can't go to the same place",
    )
  })
}

test "a file that can't be read isn't replaced, unless it's empty" with scenarios {
  with_tool(() => {
    write_file("old.ply", known_meshes.post())
    main_host().run_function(() => {
      file_details.chmod("old.ply", 0o200) catch e { panic("no chmod: {e}") }
    })

    expect_refused(
      "lone -t new.csv -p - -m old.ply",
      3,
      "--mesh can't read what it would replace: old.ply: access is denied",
    )
    write_file("old.ply", "")
    expect run_command("lone -m old.ply") == CommandResult {}
    expect read_file("old.ply") == run_command("lone -m -").stdout
  })
}

test "a level with no rows doesn't replace a good mesh" with scenarios {
  text = each("", "// Made by a script.\nb = #e0906c\n\n")
  with_tool(() => {
    write_file("level.txt", text)
    write_file("level.ply", known_meshes.post())
    expect_refused("level.txt --mesh level.ply", 1, "level.txt: the level has no rows")
    expect_refused("level.txt --table -", 1, "level.txt: the level has no rows")
  })
}

test "an option with a value can't be given twice, however it's spelled" with scenarios {
  (options, name) = each(
    ("-t a.csv -t b.csv", "--table"),
    ("-t a.csv --table -", "--table"),
    ("-ta.csv --table=a.csv", "--table"),
    ("-p a.svg -t - -dp a.svg", "--picture"),
    ("--mesh a.ply --merge -m b.ply", "--mesh"),
    ("--table - --box junk --box 1,0,0,1,0,0", "--box"),
    ("--table - --box=1,0,0,1,0,0 --box 1,0,0,1,0,0", "--box"),
    ("-p - --view se --view se", "--view"),
    ("--view=up -p a.svg --view nw", "--view"),
  )
  with_tool(() => expect_refused("lone {options}", 2, "{name} was given twice (see --help)"))
}

test "repeating --merge or --diagonals is harmless" with scenarios {
  with_tool(() => {
    expect run_command("nook --merge -m - --merge") == run_command("nook -m - --merge")
    expect run_command("nook -dd -p - --diagonals") == run_command("nook -p - -d")
  })
}

// The name that o.ply has until its save is finished.
const unfinished = ".o.ply.854bec7e12448727.saving~"

test "a save doesn't delete the level, or a table from the same run" with scenarios {
  (arguments, culprit) = each(
    (unfinished, "the level"),
    ("link", "the level"),
    ("lone --table {unfinished}", "--table"),
    ("lone --picture link", "--picture"),
  )
  with_tool(() => {
    write_file(unfinished, if culprit == "the level" { "##\n" } else { "" })
    make_link(unfinished, "link")
    expect_refused(
      "{arguments} --mesh o.ply",
      2,
      "{culprit} can't be a .saving~ file, since a save may delete that",
    )
  })
}

// Kills a run while it saves this output, and returns the name of the file that it leaves.
fn interrupt_save(output: Str) -> Text {
  before = all_files()
  set_disk_fault(:slow(10s))
  _ = start_command("lone --mesh {output}")
  scenarios.wait(1s)
  scenarios.kill()
  set_disk_fault(:ok)
  [stray] = all_files().keys().filter(name => not before.has(name)) else panic("one stray file")
  stray
}

// The name comes from a real save, so this holds even if saves come to be named another way.
test "no work is lost under the name that a save uses" with scenarios {
  saved = each("out", "a".repeat(250))
  saver = each(Kind.all)
  victim: Kind? = each(none, :csv, :svg, :ply)  // None is the level.
  link_count = each(0..3)
  with_tool(() => {
    var name = interrupt_save(saved), slip = Slip { level: "level", outputs: [(saver, saved)] }
    remove_file(name)
    if victim is none { slip.files[name] = "##\n" } else { slip.files["level"] = "##\n" }
    for index in 0..link_count {
      slip.links["link{index}"] = replace(edit name, "link{index}")
    }

    if victim is some(kind) { slip.outputs.push((kind, name)) } else { slip.level = name }
    expect_no_loss(slip)
  })
}

test "the next save removes what an interrupted one left" with scenarios {
  with_tool(() => {
    expect interrupt_save("o.ply") == unfinished
    expect run_command("lone --mesh o.ply") == CommandResult {}
    expect read_file(unfinished) is none
  })
}

test "any name that ends in .saving~ is refused, but not one that only has it inside"
    with scenarios {
  with_tool(() => {
    write_file("dir.saving~/a.saving~.txt", ".#\n")
    make_link("lone", "lone.saving~")
    why = "can't be a .saving~ file, since a save may delete that"
    expect_refused("lone.saving~ -t -", 2, "the level {why}")
    expect_refused("lone -t nook -m new.saving~", 2, "--mesh {why}")
    expect_refused("lone -t lone.saving~", 2, "--table would overwrite the level")
    expect run_command("dir.saving~/a.saving~.txt -t dir.saving~/saving~") == CommandResult {}
    expect read_file("dir.saving~/saving~") == known_tables.lone
  })
}

test "a box's table has the shadows of the voxels outside it" with scenarios {
  with_tool(() => {
    write_file("level", "###\n###\n###\n\n##.\n#.#\n.#.\n")
    expect run_command("level --table - --box 1,0,1,2,0,2")
      == CommandResult { stdout: known_tables.boxed_corner }
  })
}

test "a level may have odd characters, CR LF, and a comment inside a layer" with scenarios {
  text =
    "// Odd characters.\r\n\r\n,  \r\n// This ends no layer.\r\n.\"\r\n\r\n\r\n.\r\n\r\n.\r\n=\r\n"
  with_tool(() => {
    write_file("level", text)
    expect run_command("level -t -") == CommandResult { stdout: known_tables.odd_characters }
  })
}

test "a picture's text is the same from one release to the next" with scenarios {
  (text, options, expected) = each(
    ("b = #e0906c\n##\n#b\n\n#\n", "--diagonals --box 1,0,1,1,0,1", known_pictures.boxed_brick),
    ("b = #e0906c\n#b\n", "--view nw", known_pictures.pair_from_nw),
  )
  with_tool(() => {
    write_file("level", text)
    expect run_command("level --picture - {options}") == CommandResult { stdout: expected }
  })
}

test "each check takes the outputs in the order of saving, however they were given" with scenarios {
  (options, message) = each(
    ("--mesh lone --picture out --table ./out", "--picture and --table can't go to the same place"),
    ("-m lone -p lone -t lone", "--table would overwrite the level"),
    ("-m out -p lone -t out", "--picture would overwrite the level"),
    (
      "-m a.saving~ -p b.saving~",
      "--picture can't be a .saving~ file, since a save may delete that",
    ),
    (
      "--mesh nook --picture old.csv --table -",
      "--picture would replace old.csv, which isn't a picture",
    ),
  )
  with_tool(() => {
    write_file("old.csv", old_table)
    expect_refused("lone {options}", 2, message)
  })
}

test "a mistake in the level is reported before a clash" with scenarios {
  with_tool(() => {
    write_file("bad", "##\nb=#c9694a\n")
    expect_refused("bad --table bad", 1, "bad:2:1: a color is written as in b = #c9694a")
  })
}

test "a table that was printed stays printed when the picture can't be written" with scenarios {
  with_tool(() => {
    before = all_files()
    expect run_command("lone --mesh out.ply --picture gone/out.svg --table -") == CommandResult {
      ..refusal(3, "the picture wasn't written: gone/out.svg: no such file or folder"),
      stdout: known_tables.lone,
    }

    expect all_files() == before
  })
}

test "if a path can't be checked for a clash, nothing is written" with scenarios {
  with_tool(() => {
    make_link("loop", "loop")
    expect_refused("lone -t new -p nook/new", 3, "nook/new: it isn't a folder")
    expect_refused("lone -t - -p loop", 3, "loop: the path or the operation is invalid")
  })
}
