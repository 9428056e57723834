// Tests the order in which outputs are saved, and what's left when a save goes wrong.
import server/scenarios {
  CommandResult, check_all_or_nothing, check_concurrent, read_file, run_command, write_file,
}
import ./command { all_files, refusal, with_tool }
import ./known_meshes
import ./known_tables
import ./slips { old_picture, old_table }

test "an output that can't be written is reported" with scenarios {
  with_tool(() => {
    expect run_command("lone -p gone/out.svg")
      == refusal(3, "the picture wasn't written: gone/out.svg: no such file or folder")
    expect run_command("lone -t gone/out.csv")
      == refusal(3, "the table wasn't written: gone/out.csv: no such file or folder")
    expect run_command("lone -t nook/out.csv")
      == refusal(3, "the table wasn't written: nook/out.csv: it isn't a folder")
  })
}

test "the table is written first, and the picture only after it" with scenarios {
  with_tool(() => {
    expect run_command("lone -t out.csv -p gone/out.svg").exit_code == 3
    expect read_file("out.csv") == known_tables.lone
    expect run_command("lone -t gone/out.csv -p out.svg").exit_code == 3
    expect read_file("out.svg") is none
  })
}

test "the mesh is written last" with scenarios {
  with_tool(() => {
    expect run_command("lone -m out.ply {each("-t", "-p")} gone/out").exit_code == 3
    expect read_file("out.ply") is none
    expect run_command("lone -m gone/out.ply -t out.csv -p out.svg")
      == refusal(3, "the mesh wasn't written: gone/out.ply: no such file or folder")
    expect read_file("out.csv") == known_tables.lone
    expect read_file("out.svg") == run_command("lone -p -").stdout
  })
}

test "a table that was printed stays printed when the picture can't be written" with scenarios {
  with_tool(() => {
    before = all_files()
    expect run_command("lone --mesh out.ply --picture gone/out.svg --table -") == CommandResult {
      ..refusal(3, "the picture wasn't written: gone/out.svg: no such file or folder"),
      stdout: known_tables.lone,
    }

    expect all_files() == before
  })
}

test "whatever fails, the table is the old one or the new one" with scenarios {
  with_tool(() => {
    write_file("out.csv", old_table)
    check_all_or_nothing("nook -t out.csv")
  })
}

test "whatever fails, the picture is the old one or the new one" with scenarios {
  with_tool(() => {
    write_file("out.svg", old_picture)
    check_all_or_nothing("nook -p out.svg")
  })
}

test "whatever fails, the mesh is the old one or the new one" with scenarios {
  with_tool(() => {
    write_file("out.ply", known_meshes.post())
    check_all_or_nothing("nook -m out.ply")
  })
}

test "two runs that write one table don't mix their rows" with scenarios {
  with_tool(() => check_concurrent("lone -t out.csv", "nook -t out.csv"))
}

test "two runs that write one mesh don't mix their quads" with scenarios {
  with_tool(() => check_concurrent("lone -m out.ply", "nook -m out.ply"))
}
