// The kinds of output, and which files each of them may replace.
import cli

// An output that the user asked for, and the file or the stream that it goes to.
pub data Output { kind: OutputKind, place: cli.FileOrDash }

pub table OutputKind | option: Str | noun: Str {
  csv                | "--table"   | "table"
  svg                | "--picture" | "picture"
  ply                | "--mesh"    | "mesh"
}

// This is more than any of the starts below.
pub const start_size = 64

// `start` is a file's first `start_size` bytes, or all of a shorter one.
pub fn OutputKind.may_replace(self, start: [u8]) -> Bool {
  start.is_empty() or match self {
    :csv => start.starts_with("x,y,z,side,material,ao0,ao1,ao2,ao3,split")
    :svg => start.starts_with("<svg xmlns=")
    :ply =>
      start.starts_with("ply\nformat ascii 1.0") or start.starts_with("ply\r\nformat ascii 1.0")
  }
}
