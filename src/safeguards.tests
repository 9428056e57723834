// Tests that the command refuses a run which could lose one of the user's files.
import file_details
import server/scenarios {
  CommandResult, main_host, read_file, remove_file, run_command, set_disk_fault, start_command,
  write_file,
}
import ./command { all_files, expect_refused, make_link, run_changing_no_file, with_tool }
import ./known_meshes
import ./known_tables
import ./mesh_model
import ./slips { Kind, Slip, kind_of, old_picture, old_table }

// Clashes, where an output is the level or another output.

test "the level is never overwritten" with scenarios {
  with_tool(() => {
    expect_refused("lone -t {each("lone", "./lone")}", 2, "--table would overwrite the level")
    expect_refused("lone -p ./lone", 2, "--picture would overwrite the level")
    expect_refused("lone --table - --mesh ./lone", 2, "--mesh would overwrite the level")
  })
}

test "a refused picture leaves the table unwritten too" with scenarios {
  with_tool(() => {
    expect_refused("lone -t out.csv -p lone", 2, "--picture would overwrite the level")
  })
}

test "the picture never overwrites the table" with scenarios {
  with_tool(() => {
    expect_refused(
      "lone {each("-t out -p out", "-t out -p ./out", "-t - -p -")}",
      2,
      "--picture and --table can't go to the same place",
    )
  })
}

test "the mesh never overwrites another output, and then nothing is written" with scenarios {
  (options, other) = each(
    ("-t out -m ./out", "--table"),
    ("-t out -p third -m out", "--table"),
    ("-t - -m -", "--table"),
    ("-p out -m ./out", "--picture"),
    ("-t third -p out -m out", "--picture"),
    ("-t third -p - -m -", "--picture"),
  )
  with_tool(() => {
    expect_refused("lone {options}", 2, "--mesh and {other} can't go to the same place")
  })
}

test "a table in a missing folder isn't called a clash with the picture" with scenarios {
  with_tool(() => {
    expect_refused(
      "lone -t out/t.csv -p out",
      3,
      "the table wasn't written: out/t.csv: no such file or folder",
    )
  })
}

// Ways to name an output, each with the plain name of its file. Only dir/old exists.
const output_names: List<(Text, Text)> = [
  ("new", "new"),
  ("./new", "new"),
  ("dir/../new", "new"),
  ("newer", "newer"),
  ("new/below", "new/below"),
  ("dir/new", "dir/new"),
  ("dir//new", "dir/new"),
  ("dir/old", "dir/old"),
  ("./dir/old", "dir/old"),
]

test "the outputs clash exactly when they're one file" with scenarios {
  (table_name, table_file) = output_names[each(0..output_names.size)]
  (picture_name, picture_file) = output_names[each(0..output_names.size)]
  with_tool(() => {
    write_file("dir/old", "")
    arguments = "lone -t {table_name} -p {picture_name}"
    if table_file == picture_file {
      expect_refused(arguments, 2, "--picture and --table can't go to the same place")
    } else if table_file == "new/below" or picture_file == "new/below" {
      expect run_command(arguments).exit_code == 3
    } else {
      expect run_command(arguments) == CommandResult {}
      expect read_file(table_file) == known_tables.lone
      expect read_file(picture_file) == run_command("lone -p -").stdout
    }
  })
}

test "if a path can't be checked for a clash, nothing is written" with scenarios {
  with_tool(() => {
    make_link("loop", "loop")
    expect_refused("lone -t new -p nook/new", 3, "nook/new: it isn't a folder")
    expect_refused("lone -t - -p loop", 3, "loop: the path or the operation is invalid")
  })
}

// Names that end in .saving~.

// The name that o.ply has until its save is finished.
const unfinished = ".o.ply.854bec7e12448727.saving~"

test "a save doesn't delete the level, or a table from the same run" with scenarios {
  (arguments, culprit) = each(
    (unfinished, "the level"),
    ("link", "the level"),
    ("lone --table {unfinished}", "--table"),
    ("lone --picture link", "--picture"),
  )
  with_tool(() => {
    write_file(unfinished, if culprit == "the level" { "##\n" } else { "" })
    make_link(unfinished, "link")
    expect_refused(
      "{arguments} --mesh o.ply",
      2,
      "{culprit} can't be a .saving~ file, since a save may delete that",
    )
  })
}

test "any name that ends in .saving~ is refused, but not one that only has it inside"
    with scenarios {
  with_tool(() => {
    write_file("dir.saving~/a.saving~.txt", ".#\n")
    make_link("lone", "lone.saving~")
    why = "can't be a .saving~ file, since a save may delete that"
    expect_refused("lone.saving~ -t -", 2, "the level {why}")
    expect_refused("lone -t nook -m new.saving~", 2, "--mesh {why}")
    expect_refused("lone -t lone.saving~", 2, "--table would overwrite the level")
    expect run_command("dir.saving~/a.saving~.txt -t dir.saving~/saving~") == CommandResult {}
    expect read_file("dir.saving~/saving~") == known_tables.lone
  })
}

// Kills a run while it saves this output, and returns the name of the file that it leaves.
fn interrupt_save(output: Str) -> Text {
  before = all_files()
  set_disk_fault(:slow(10s))
  _ = start_command("lone --mesh {output}")
  scenarios.wait(1s)
  scenarios.kill()
  set_disk_fault(:ok)
  [stray] = all_files().keys().filter(name => not before.has(name)) else panic("one stray file")
  stray
}

// The name comes from a real save, so this holds even if saves come to be named another way.
test "no work is lost under the name that a save uses" with scenarios {
  saved = each("out", "a".repeat(250))
  saver = each(Kind.all)
  victim: Kind? = each(none, :csv, :svg, :ply)  // None is the level.
  link_count = each(0..3)
  with_tool(() => {
    var name = interrupt_save(saved), slip = Slip { level: "level", outputs: [(saver, saved)] }
    remove_file(name)
    if victim is none { slip.files[name] = "##\n" } else { slip.files["level"] = "##\n" }
    for index in 0..link_count {
      slip.links["link{index}"] = replace(edit name, "link{index}")
    }

    if victim is some(kind) { slip.outputs.push((kind, name)) } else { slip.level = name }
    expect_no_loss(slip)
  })
}

test "the next save removes what an interrupted one left" with scenarios {
  with_tool(() => {
    expect interrupt_save("o.ply") == unfinished
    expect run_command("lone --mesh o.ply") == CommandResult {}
    expect read_file(unfinished) is none
  })
}

// What an output may replace.

test "forgetting the mesh's name doesn't replace another level" with scenarios {
  with_tool(() => {
    write_file("a.txt", "b = #e0906c\n#b\n")
    write_file("b.txt", "#\n")
    expect_refused("--mesh a.txt b.txt", 2, "--mesh would replace a.txt, which isn't a mesh")
    expect run_command("a.txt --table -") == CommandResult { stdout: known_tables.pair }
  })
}

test "swapping the level and its table doesn't replace the level" with scenarios {
  with_tool(() => {
    write_file("level.txt", "#\n")
    expect run_command("level.txt --table level.csv") == CommandResult {}
    expect_refused(
      "level.csv --table level.txt --mesh -",
      2,
      "--table would replace level.txt, which isn't a table",
    )
  })
}

test "an empty file is replaced, and so is a mesh with CR LF" with scenarios {
  with_tool(() => {
    write_file("level.txt", "#\n\nb\n")
    write_file("old.ply", mesh_model.header(0, 0).replace("\n", "\r\n"))
    write_file("empty.svg", "")
    expect run_command("level.txt --mesh old.ply --picture empty.svg --table - --merge --merge")
      == CommandResult { stdout: known_tables.stack }
    expect read_file("old.ply") == mesh_model.merged(known_tables.stack, Map())
    expect read_file("empty.svg") == run_command("level.txt -p -").stdout
  })
}

// The longest start that an output is known by is the table's header, of 41 bytes. Going a few
// bytes past it shows that what follows a start doesn't matter.
const bytes_to_vary = 41 + 3

// Each way to cut an old output short near its start, or to change one byte there.
fn near_misses(output: Str) -> List<Text> {
  var texts = List<Text>()
  for at in 0..min(output.size, bytes_to_vary) {
    texts.push(output[..at])
    texts.push(output[..at] + "?" + output[at + 1..])
  }

  texts
}

test "an output replaces exactly the files that are empty or start as it does" with scenarios {
  kind = each(Kind.all)
  output = each(old_table, old_picture, "ply\nformat ascii 1.0\n", "ply\r\nformat ascii 1.0\r\n")
  name = each("old", "link")
  with_tool(() => {
    make_link("old", "link")
    fresh = run_command("lone {kind.option} -").stdout
    for contents in near_misses(output) {
      write_file("old", contents)
      arguments = "lone {kind.option} {name}"
      if contents.is_empty() or kind_of(contents) == kind {
        expect run_command(arguments) == CommandResult {} and read_file("old") == fresh
      } else {
        outcome = run_changing_no_file(arguments)
        expect outcome.exit_code == 2
        expect outcome.stderr.starts_with("aobake: {kind.option} would replace {name}, ")
      }
    }
  })
}

test "another file is refused before any output is written or printed" with scenarios {
  (options, message) = each(
    ("-t - -p new -m nook", "--mesh would replace nook, which isn't a mesh"),
    ("-t new -p old.csv -m -", "--picture would replace old.csv, which isn't a picture"),
    ("-t old.csv -m nook", "--mesh would replace nook, which isn't a mesh"),
  )
  with_tool(() => {
    write_file("old.csv", old_table)
    expect_refused("lone {options}", 2, message)
  })
}

test "a file that can't be read isn't replaced, unless it's empty" with scenarios {
  with_tool(() => {
    write_file("old.ply", known_meshes.post())
    main_host().run_function(() => {
      file_details.chmod("old.ply", 0o200) catch e { panic("no chmod: {e}") }
    })

    expect_refused(
      "lone -t new.csv -p - -m old.ply",
      3,
      "--mesh can't read what it would replace: old.ply: access is denied",
    )
    write_file("old.ply", "")
    expect run_command("lone -m old.ply") == CommandResult {}
    expect read_file("old.ply") == run_command("lone -m -").stdout
  })
}

// Which refusal comes first.

test "a mistake in the level is reported before a clash" with scenarios {
  with_tool(() => {
    write_file("bad", "##\nb=#c9694a\n")
    expect_refused("bad --table bad", 1, "bad:2:1: a color is written as in b = #c9694a")
  })
}

test "the other refusals come before that of another file" with scenarios {
  with_tool(() => {
    write_file("bad", "# #\n")
    expect_refused("bad -t nook", 1, "bad:1:2: a row can't have spaces, so write . for air")
    expect_refused("gone -t nook", 2, "gone: no such file or folder")
    expect_refused("lone -t nook -m lone", 2, "--mesh would overwrite the level")
    expect_refused(
      "lone -t nook -p out -m out",
      2,
      "--mesh and --picture can't go to the same place",
    )
  })
}

test "each check takes the outputs in the order of saving, however they were given" with scenarios {
  (options, message) = each(
    ("--mesh lone --picture out --table ./out", "--picture and --table can't go to the same place"),
    ("-m lone -p lone -t lone", "--table would overwrite the level"),
    ("-m out -p lone -t out", "--picture would overwrite the level"),
    (
      "-m a.saving~ -p b.saving~",
      "--picture can't be a .saving~ file, since a save may delete that",
    ),
    (
      "--mesh nook --picture old.csv --table -",
      "--picture would replace old.csv, which isn't a picture",
    ),
  )
  with_tool(() => {
    write_file("old.csv", old_table)
    expect_refused("lone {options}", 2, message)
  })
}

// Any slip at all.

// Checks the rules in NOTES.md that keep a slip from losing the user's work.
fn expect_no_loss(slip: Slip) {
  for name, contents in slip.files { write_file(name, contents) }
  for name, target in slip.links { make_link(target, name) }
  before = all_files()
  outcome = run_command(slip.arguments())
  after = all_files()
  for name, was in before {
    now = after.get(name) else {
      expect name.ends_with(".saving~")
      continue
    }

    if was.size > 0 and now != was {
      expect kind_of(was) is not none and kind_of(was) == kind_of(now)
    }
  }

  if outcome.exit_code != 0 {
    expect outcome.exit_code is 1 | 2 and after == before
    return
  }

  level_name = slip.file_behind(slip.level)
  expect read_file(level_name) == slip.files[level_name]
  for (kind, name) in slip.outputs {
    expect read_file(slip.file_behind(name)) == run_command("{slip.level} {kind.option} -").stdout
  }
}

test "no slip on the command line loses any work" (seed: u64) with scenarios {
  with_tool(() => expect_no_loss(slips.draw(seed, ["a", "b", "c", "d", "e", "f"])))
}
