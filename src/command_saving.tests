// Tests the order in which outputs are saved, and what's left when a save goes wrong.
import server/scenarios {
  CommandResult, check_all_or_nothing, check_concurrent, read_file, run_command, write_file,
}
import ./command { expect_refused, run_changing_no_file, with_tool }
import ./known_meshes
import ./known_tables
import ./slips { old_picture, old_table }

test "an output that can't be written is reported" with scenarios {
  with_tool(() => {
    expect_refused(
      "lone -p gone/out.svg",
      3,
      "the picture wasn't written: gone/out.svg: no such file or folder",
    )
    expect_refused(
      "lone -t gone/out.csv",
      3,
      "the table wasn't written: gone/out.csv: no such file or folder",
    )
    expect_refused(
      "lone -t nook/out.csv",
      3,
      "the table wasn't written: nook/out.csv: it isn't a folder",
    )
  })
}

test "the table is written first, and the picture only after it" with scenarios {
  with_tool(() => {
    expect run_command("lone -t out.csv -p gone/out.svg").exit_code == 3
    expect read_file("out.csv") == known_tables.lone
    expect run_changing_no_file("lone -t gone/out.csv -p out.svg").exit_code == 3
  })
}

test "the mesh is written last" with scenarios {
  with_tool(() => {
    expect run_command("lone -m out.ply {each("-t", "-p")} gone/out").exit_code == 3
    expect read_file("out.ply") is none
    expect run_command("lone -m gone/out.ply -t out.csv -p out.svg") == CommandResult {
      exit_code: 3,
      stderr: "aobake: the mesh wasn't written: gone/out.ply: no such file or folder\n",
    }

    expect read_file("out.csv") == known_tables.lone
    expect read_file("out.svg") == run_command("lone -p -").stdout
  })
}

test "a table that was printed stays printed when the picture can't be written" with scenarios {
  with_tool(() => {
    expect run_changing_no_file("lone --mesh out.ply --picture gone/out.svg --table -")
      == CommandResult {
        exit_code: 3,
        stdout: known_tables.lone,
        stderr: "aobake: the picture wasn't written: gone/out.svg: no such file or folder\n",
      }
  })
}

test "whatever fails, an output is the old one or the new one" with scenarios {
  (option, name, earlier) = each(
    ("-t", "out.csv", Text(old_table)),
    ("-p", "out.svg", Text(old_picture)),
    ("-m", "out.ply", known_meshes.post()),
  )
  with_tool(() => {
    write_file(name, earlier)
    check_all_or_nothing("nook {option} {name}")
  })
}

test "two runs that write one table don't mix their rows" with scenarios {
  with_tool(() => check_concurrent("lone -t out.csv", "nook -t out.csv"))
}

test "two runs that write one mesh don't mix their quads" with scenarios {
  with_tool(() => check_concurrent("lone -m out.ply", "nook -m out.ply"))
}
