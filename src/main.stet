part main_rules

import cli
import file_details
import io
import system
import ./bake { Face }
import ./camera { View }
import ./face_table
import ./level { Level }
import ./merge
import ./mesh
import ./output { OutputKind, Output, start_size }
import ./picture { Style }
import ./quad
import ./region { Region }

// The only way to change a file is to save an output, once the system has said it isn't the level.
claim never uses files except [files.read, io.save_or_print]

claim before io.save_or_print(out, _) {
  any cli.read<Options>(_, _, _, _, _) returned options {
    match out {
      some(path) => io.is_same_file(path, options.level_file.path()) returned false
      none => gets_standard_output(options.level_file.path()) returned false
    }
  }
}

// Bakes ambient occlusion into the corners of a voxel level's faces.
data Options {
  level_file: cli.File,
  picture_file: cli.FileOrDash?,  // write an isometric picture as SVG
  table_file: cli.FileOrDash?,  // write the values of each face as CSV
  mesh_file: cli.FileOrDash?,  // write a mesh with colored vertices as PLY
  box: Region?,  // bake only the voxels from this lowest one to this highest one
  merge: Bool,  // join the mesh's faces into rectangles where they look alike
  diagonals: Bool,  // draw each face's split, in pink where the other would change the shadow
  view: View = :se,  // the corner that the picture is seen from
}
  where picture_file is not none or table_file is not none or mesh_file is not none,
    "give at least one of --picture, --table and --mesh",
    mesh_file is not none or not merge, "--merge needs --mesh"

Options is cli.Cli {
  level_file as "LEVEL",
  picture_file as "-p --picture FILE",
  table_file as "-t --table FILE",
  mesh_file as "-m --mesh FILE",
  box as "--box X0,Y0,Z0,X1,Y1,Z1",
  merge as "--merge",
  diagonals as "-d --diagonals",
  view as "--view"
}

// The outputs that were asked for, in the order of saving.
fn Options.outputs(self) -> List<Output> {
  var outputs = List<Output>()
  if @table_file is some(place) { outputs.push(Output { kind: :csv, place }) }
  if @picture_file is some(place) { outputs.push(Output { kind: :svg, place }) }
  if @mesh_file is some(place) { outputs.push(Output { kind: :ply, place }) }
  outputs
}

// Each case holds the message for the user.
type Failure = bad_level(Text) | read_failed(Text) | clash(Text) | write_failed(Text)

fn read_level(file: cli.File) -> Level {
  bytes = io.read(file.path()) catch e { fail Failure.read_failed(e.unquoted()) }

  // A byte that isn't UTF-8 is harmless in a comment, and in a row it's reported by its place.
  level.parse(bytes.utf8_lossy()) catch e {
    fail Failure.bad_level(match e {
      level.Mistake(at) => "{file.text()}:{at.line}:{at.column}: {at.problem.message}"
      level.NoRows(_) => "{file.text()}: the level has no rows"
    })
  }
}

// A place that's none is standard output.
fn is_same_place(a: Path?, b: Path?) -> Bool {
  match (a, b) {
    (none, none) => true
    (some(path), none) | (none, some(path)) => gets_standard_output(path)
    (some(first), some(second)) => io.is_same_file(first, second) or is_same_new_file(first, second)
  } catch e {
    fail Failure.write_failed(e.unquoted())
  }
}

// A file that doesn't exist yet may still have two spellings, or a link that a save would follow.
// One that exists isn't resolved, since a pipe such as /dev/fd/63 has no path to resolve to.
fn is_same_new_file(first: Path, second: Path) -> Bool {
  if io.stat(first) is not none or io.stat(second) is not none { return false }
  (a, b) = (file_details.resolve_link(first), file_details.resolve_link(second))
  io.is_within(a, b) and io.is_within(b, a)
}

// A device doesn't count, since a level may be typed at the terminal that the table is printed on.
fn gets_standard_output(path: Path) -> Bool {
  (some(file), some(output)) = (io.stat(path), io.stat("/dev/stdout")) else return false
  file.is_same_file(output) and file.kind is not :char_device
}

fn refuse_clashes(source: Path, outputs: [Output]) {
  for index, later in outputs {
    if is_same_place(later.place.path(), source) {
      fail Failure.clash("{later.kind.option} would overwrite the level")
    }

    for earlier in outputs[..index] {
      if is_same_place(earlier.place.path(), later.place.path()) {
        fail Failure.clash(
          "{later.kind.option} and {earlier.kind.option} can't go to the same place"
        )
      }
    }
  }
}

// A save first writes to a name with this ending, and deletes a file that it finds there.
const saving_suffix = ".saving~"

fn refuse_saving_names(source: Path, outputs: [Output]) {
  refuse_saving_name("the level", source)
  for Output { kind, place } in outputs { refuse_saving_name(kind.option, place.path()) }
}

fn refuse_saving_name(subject: Str, place: Path?) {
  path: Path = place else "/dev/stdout"
  end = destination(path) catch e { fail Failure.write_failed(e.unquoted()) }
  if path.display().ends_with(saving_suffix) or end.ends_with(saving_suffix) {
    fail Failure.clash("{subject} can't be a {saving_suffix} file, since a save may delete that")
  }
}

// Where a path's links lead, even if nothing is there yet. It's empty for a pipe with no name, and
// for a path to nowhere that a save would refuse.
fn destination(path: Path) -> Text {
  if io.stat(path) is none {
    file_details.resolve_link(path).display() catch io.Error { reason: :denied | :not_folder, .. } {
      ""
    }
  } else {
    io.real_path(path) catch io.Error { reason: :missing, .. } { "" }
  }
}

fn refuse_other_files(outputs: [Output]) {
  for Output { kind, place } in outputs {
    file = place.file() else continue
    start = start_of_replaced(file.path()) catch e {
      fail Failure.write_failed("{kind.option} can't read what it would replace: {e.unquoted()}")
    }

    if not kind.may_replace(start) {
      fail Failure.clash("{kind.option} would replace {file.text()}, which isn't a {kind.noun}")
    }
  }
}

// The first bytes of the file that a save to this path would replace, or nothing if there's none.
fn start_of_replaced(path: Path) -> List<u8> {
  found = io.stat(path) else return []
  if found.kind is not :file or found.size == 0 or is_stream(path) { return [] }
  var start = List.filled(start_size, u8(0))
  size = io.open(path).read_at(0, edit start)
  start.truncate(size)
  start
}

// A name such as /dev/stdout may lead to a regular file, but a save never replaces that. It follows
// no link in /dev, and `resolve_link` is denied for any other link that it wouldn't follow.
fn is_stream(path: Path) -> Bool {
  target = file_details.resolve_link(path) catch io.Error { reason: :denied, .. } { return true }
  io.stat_no_follow(target)?.kind == :link
}

fn run(options: Options) {
  // Each writer gets the level's own faces and colors, and the user's options.
  claim before face_table.write(faces, _) { are_baked_from(faces, options) }
  claim before picture.write(faces, style, _) { is_picture_for(faces, style, options) }
  claim before mesh.write(quads, palette, _) { is_mesh_for(quads, palette, options) }

  // A run that succeeds has written just the outputs that were asked for, and no save has failed.
  claim if succeeds { was_each_written_once(options) }
  claim if succeeds { io.save_or_print never failed }

  // Nothing is saved until every output is known to spare the others, and the user's own files.
  claim before io.save_or_print(_, _) { were_found_apart(options) and were_cleared(options) }

  grid = read_level(options.level_file)
  outputs = options.outputs()
  refuse_clashes(options.level_file.path(), outputs)
  refuse_saving_names(options.level_file.path(), outputs)
  refuse_other_files(outputs)

  faces = bake.faces(grid, options.box else region.everywhere)
  style = Style { view: options.view, palette: grid.palette, shows_diagonals: options.diagonals }
  for done, output in outputs {
    invariant every kind: OutputKind {
      times_written(kind) == outputs[..done].count(past => past.kind == kind)
    }

    match output.kind {
      :csv => save(output, add => face_table.write(faces, add))
      :svg => save(output, add => picture.write(faces, style, add))
      :ply => {
        quads = if options.merge { merge.rectangles(faces) } else { quad.one_each(faces) }
        save(output, add => mesh.write(quads, grid.palette, add))
      }
    }
  }
}

fn save(output: Output, fill: fn(fn([u8]) fails io.Error) fails io.Error) {
  io.save_or_print(output.place.path(), fill) catch e {
    fail Failure.write_failed("the {output.kind.noun} wasn't written: {e.unquoted()}")
  }
}

fn main() -> u8 {
  // The run gets the options just as they were read.
  claim before run(given) {
    any cli.read<Options>(_, _, _, _, _) returned parsed { given == parsed }
  }

  // --help also exits with 0, and comes from cli.read as a failure.
  claim result != 0 or cli.read<Options>(_, _, _, _, _) failed or run returned _

  // A refused run changes no file.
  claim if result == 1 or result == 2 { io.save_or_print never called }

  options = cli.read<Options>("aobake", reject_repeats: true) catch e { return cli.report(e) }
  run(options) catch failure {
    return match failure {
      :bad_level(message) => report(1, message)
      :read_failed(message) | :clash(message) => report(2, message)
      :write_failed(message) => report(3, message)
    }
  }

  0
}

fn report(exit_code: u8, message: Str) -> u8 {
  io.report(exit_code, "aobake: {system.unquoted_line(message)}")
}
