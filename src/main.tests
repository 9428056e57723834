// Tests how the command reads a level and its options, and the table that it gives. The files
// command_*.tests and safeguards.tests have the rest of its tests.
import server/scenarios { CommandResult, read_file, run_command, write_file }
import ./command { expect_refused, run_changing_no_file, with_tool }
import ./known_meshes
import ./known_tables
import ./mesh_model
import ./model
import ./slips { old_table }

// The table, alone and beside the other outputs.

test "the table is saved or printed" with scenarios {
  with_tool(() => {
    expect run_command("lone --table out.csv") == CommandResult {}
    expect read_file("out.csv") == known_tables.lone
    expect run_command("lone -t -") == CommandResult { stdout: known_tables.lone }
    expect run_command("nook -t -").stdout.contains("\n1,0,1,top,#,1,0,1,3,0\n")
  })
}

test "a level's text gives the whole table that a plain model does" (seed: u64) with scenarios {
  drawn = model.drawing(seed, 12)
  with_tool(() => {
    write_file("level", drawn.text)
    expect run_command("level -t -") == CommandResult { stdout: drawn.csv() }
    expect run_command("level -t out.csv") == CommandResult {}
    expect read_file("out.csv") == drawn.csv()
    expect read_file("level") == drawn.text
  })
}

test "a level of air has a table with no rows" with scenarios {
  with_tool(() => {
    write_file("air", each(".", "..\n"))
    expect run_command("air -t -") == CommandResult { stdout: "{known_tables.lone.lines()[0]}\n" }
  })
}

test "a level may have odd characters, CR LF, and a comment inside a layer" with scenarios {
  text =
    "// Odd characters.\r\n\r\n,  \r\n// This ends no layer.\r\n.\"\r\n\r\n\r\n.\r\n\r\n.\r\n=\r\n"
  with_tool(() => {
    write_file("level", text)
    expect run_command("level -t -") == CommandResult { stdout: known_tables.odd_characters }
  })
}

test "one run writes both outputs, and the view changes only the picture" with scenarios {
  with_tool(() => {
    expect run_command("nook -t out.csv -p out.svg") == CommandResult {}
    expect read_file("out.svg") == run_command("nook -p - --view se").stdout
    expect read_file("out.svg") != run_command("nook -p - --view nw").stdout
    expect read_file("out.csv") == run_command("nook -t - --view nw").stdout
  })
}

test "one run writes all three outputs, each as it is alone" (seed: u64) with scenarios {
  drawn = model.drawing(seed, 5)
  with_tool(() => {
    write_file("level", drawn.text)
    expect run_command("level -m out.ply -p out.svg -t out.csv") == CommandResult {}
    expect read_file("out.csv") == drawn.csv()
    expect read_file("out.svg") == run_command("level -p -").stdout
    expect read_file("out.ply") == mesh_model.of_table(drawn.csv(), drawn.colors)
  })
}

// A level that's refused.

test "a level that can't be read leaves the old table alone" with scenarios {
  with_tool(() => {
    write_file("out.csv", old_table)
    write_file("bad", "##\n# #\n")
    expect_refused("bad -t out.csv", 1, "bad:2:2: a row can't have spaces, so write . for air")
    write_file("bad", concat(["#", [0xff]]))
    expect_refused("bad -t out.csv", 1, "bad:1:2: a voxel has to be a printable ASCII character")
    expect_refused("gone -t out.csv", 2, "gone: no such file or folder")
  })
}

test "a level with no rows doesn't replace a good mesh" with scenarios {
  text = each("", "// Made by a script.\nb = #e0906c\n\n")
  with_tool(() => {
    write_file("level.txt", text)
    write_file("level.ply", known_meshes.post())
    expect_refused("level.txt --mesh level.ply", 1, "level.txt: the level has no rows")
    expect_refused("level.txt --table -", 1, "level.txt: the level has no rows")
  })
}

test "a comment that ends with a lone CR doesn't swallow the rows after it" with scenarios {
  with_tool(() => {
    write_file("out.csv", old_table)
    write_file("mac", "// A step.\r##\r\r#\r")
    expect_refused(
      "mac -t out.csv",
      1,
      "mac:1:11: a line has to end with LF or CR LF, and not CR alone",
    )
  })
}

test "a level whose line endings change partway is baked whole, or refused" (seed: u64)
    with scenarios {
  drawn = model.drawing(seed, 3)
  lines = drawn.text.lines()
  ending = each("\r\n", "\r", "\n\r", "\r\r\n")
  with_tool(() => {
    for first_changed in 0..lines.size {
      var text = ""
      for index, line in lines {
        text.add(line + if index < first_changed { "\n" } else { ending })
      }

      write_file("level", text)
      outcome = run_command("level -t -")
      expect (outcome.exit_code, outcome.stdout) == (0, drawn.csv())
        or (outcome.exit_code, outcome.stdout) == (1, "")
    }
  })
}

test "a mistake that's outside the box is still refused" with scenarios {
  with_tool(() => {
    write_file("bad", "#\n.\n.\n# #\n")
    expect_refused(
      "bad --table - --box 0,0,0,0,0,0",
      1,
      "bad:4:2: a row can't have spaces, so write . for air",
    )
  })
}

// Wrong options.

test "a run with no output is refused" with scenarios {
  with_tool(() => {
    outcome = run_changing_no_file("lone")
    expect outcome.exit_code == 2
      and outcome.stderr.contains("give at least one of --picture, --table and --mesh")
  })
}

test "--merge without --mesh is a wrong option" with scenarios {
  with_tool(() => {
    outcome = run_changing_no_file("lone {each("--table - ", "--picture - ", "")}--merge")
    expect outcome.exit_code == 2 and outcome.stdout == "" and outcome.stderr.contains("--mesh")
  })
}

test "a wrong box is a wrong option, and nothing is written" with scenarios {
  box = each("0,0,2,5,5,1", "0,0,0,15,15", "-1,0,0,1,1,1", "0,0,0,1,1,1000000000", "")
  with_tool(() => {
    outcome = run_changing_no_file("lone --table - --mesh out.ply --box{each(" ", "=")}{box}")
    expect outcome.exit_code == 2 and outcome.stdout == "" and outcome.stderr.contains("--box")
  })
}

test "an option with a value can't be given twice, however it's spelled" with scenarios {
  (options, name) = each(
    ("-t a.csv -t b.csv", "--table"),
    ("-t a.csv --table -", "--table"),
    ("-ta.csv --table=a.csv", "--table"),
    ("-p a.svg -t - -dp a.svg", "--picture"),
    ("--mesh a.ply --merge -m b.ply", "--mesh"),
    ("--table - --box junk --box 1,0,0,1,0,0", "--box"),
    ("--table - --box=1,0,0,1,0,0 --box 1,0,0,1,0,0", "--box"),
    ("-p - --view se --view se", "--view"),
    ("--view=up -p a.svg --view nw", "--view"),
  )
  with_tool(() => expect_refused("lone {options}", 2, "{name} was given twice (see --help)"))
}

test "repeating --merge or --diagonals is harmless" with scenarios {
  with_tool(() => {
    expect run_command("nook --merge -m - --merge") == run_command("nook -m - --merge")
    expect run_command("nook -dd -p - --diagonals") == run_command("nook -p - -d")
  })
}
