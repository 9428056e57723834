import cli
import io
import system
import ./bake
import ./face_table
import ./level { Level }

// Bakes ambient occlusion into the corners of a voxel level's faces.
data Options {
  level_file: cli.File,
  table_file: cli.FileOrDash,  // write the values of each face as CSV, or print them for -
}

Options is cli.Cli { level_file as "LEVEL", table_file as "-t --table FILE" }

// Each case holds the message for the user.
type Failure = bad_level(Text) | read_failed(Text) | clash(Text) | write_failed(Text)

fn read_level(file: cli.File) -> Level {
  bytes = io.read(file.path()) catch e { fail Failure.read_failed(e.unquoted()) }

  // A byte that isn't UTF-8 is harmless in a comment, and in a row it's reported by its place.
  level.parse(bytes.utf8_lossy()) catch mistake {
    fail Failure.bad_level(
      "{file.text()}:{mistake.line}:{mistake.column}: {mistake.problem.message}"
    )
  }
}

// `is_within` catches two spellings of a file that doesn't exist yet.
fn is_same_place(a: Path?, b: Path?) -> Bool {
  (some(first), some(second)) = (a, b) else return a is none and b is none
  (io.is_same_file(first, second) or io.is_within(first, second)) catch e {
    fail Failure.write_failed(e.unquoted())
  }
}

fn run(options: Options) {
  grid = read_level(options.level_file)
  if is_same_place(options.table_file.path(), options.level_file.path()) {
    fail Failure.clash("--table would overwrite the level")
  }

  faces = bake.faces(grid)
  io.save_or_print(options.table_file.path(), add => face_table.write(faces, add)) catch e {
    fail Failure.write_failed("the table wasn't written: {e.unquoted()}")
  }
}

fn main() -> u8 {
  options = cli.read<Options>("aobake") catch e { return cli.report(e) }
  run(options) catch failure {
    return match failure {
      :bad_level(message) => report(1, message)
      :read_failed(message) | :clash(message) => report(2, message)
      :write_failed(message) => report(3, message)
    }
  }

  0
}

fn report(exit_code: u8, message: Str) -> u8 {
  io.report(exit_code, "aobake: {system.unquoted_line(message)}")
}
