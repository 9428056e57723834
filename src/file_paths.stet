// Finds out which file a path leads to. Where a function takes a `Path?`, none is standard output.
//
// Links are followed in two ways, and neither can stand in for the other:
// - The system follows every link, even from /dev/stdin to the file that it's redirected from. But
//   it only finds what exists. That's `io.stat` and `io.real_path`.
// - A save also follows a link to a file that doesn't exist yet. But it follows none in /dev, and
//   is denied some others, such as one to a standard stream. That's `file_details.resolve_link`.
import file_details
import io
import ./output { start_size }

pub fn is_same_place(a: Path?, b: Path?) -> Bool {
  match (a, b) {
    (none, none) => true
    (some(path), none) | (none, some(path)) => gets_standard_output(path)
    (some(first), some(second)) => io.is_same_file(first, second) or is_same_new_file(first, second)
  }
}

// A device doesn't count, since a level may be typed at the terminal that the table is printed on.
pub fn gets_standard_output(path: Path) -> Bool {
  (some(file), some(output)) = (io.stat(path), io.stat("/dev/stdout")) else return false
  file.is_same_file(output) and file.kind is not :char_device
}

// Whether saves to these paths would make the same file. One that exists isn't resolved, since a
// pipe such as /dev/fd/63 has no path to resolve to. Unlike `save_target` and `final_name`, this
// fails for any path that it can't follow, since a clash then can't be ruled out.
fn is_same_new_file(first: Path, second: Path) -> Bool {
  if io.stat(first) is not none or io.stat(second) is not none { return false }
  (a, b) = (file_details.resolve_link(first), file_details.resolve_link(second))

  // Two spellings of one name are each within the other.
  io.is_within(a, b) and io.is_within(b, a)
}

// The name at the end of a path's links, even if nothing is there yet. It's none for a pipe that
// has no name, and for a path that a save would refuse, which is left for the save to report.
pub fn final_name(path: Path) -> Text? {
  if io.stat(path) is not none {
    io.real_path(path) catch io.Error { reason: :missing, .. } { none }
  } else {
    save_target(path)?.display() catch io.Error { reason: :not_folder, .. } { none }
  }
}

// The first bytes of the file that a save to this path would replace, or nothing if there's
// no such file.
pub fn start_of_replaced(path: Path) -> List<u8> {
  found = io.stat(path) else return []
  if found.kind is not :file or found.size == 0 or is_stream(path) { return [] }
  var start = List.filled(start_size, u8(0))
  size = io.open(path).read_at(0, edit start)
  start.truncate(size)
  start
}

// A name such as /dev/stdout may lead the system to a regular file. But a save stops short of that
// file, at a link that it won't follow, and so never replaces it.
fn is_stream(path: Path) -> Bool {
  target = save_target(path) else return true
  io.stat_no_follow(target)?.kind == :link
}

// As far as a save would follow this path's links, or none if it would be denied one.
fn save_target(path: Path) -> Path? {
  file_details.resolve_link(path) catch io.Error { reason: :denied, .. } { none }
}
