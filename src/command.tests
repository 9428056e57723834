// Runs the real main on a simulated machine, for the tests of the whole command.
import file_details
import io
import server/scenarios { CommandResult, main_host, run_command }
import ./main

// The disk starts with two levels: "lone" is one voxel, and "nook" is a floor with two walls.
pub fn with_tool(scene: fn()) {
  scenarios.run(
    main.main,
    autostart: false,
    files: [("lone", ".#\n"), ("nook", "##\n##\n\n##\n#.\n")],
    scene,
  )
}

// The fake disk keeps a removed file under a key with a NUL, until a power cut can't bring it back.
pub fn all_files() -> Map<Text, List<u8>> {
  var files = main_host().edit_disk(disk => copy disk.files)
  files.retain((name, _) => not name.has(0))
  files
}

// Runs a command that has to leave every file as it was, and make no new one.
pub fn run_changing_no_file(arguments: Str) -> CommandResult {
  before = all_files()
  outcome = run_command(arguments)
  expect all_files() == before
  outcome
}

// A refused run prints only its message, and changes no file.
pub fn expect_refused(arguments: Str, exit_code: u8, message: Str) {
  expect run_changing_no_file(arguments)
    == CommandResult { exit_code, stderr: "aobake: {message}\n" }
}

pub fn make_link(target: Str, at: Str) {
  main_host().run_function(() => {
    file_details.make_symlink_below(io.Folder.open_to_edit("."), at, target) catch e {
      panic("no link: {e}")
    }
  })
}
