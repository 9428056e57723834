part main_rules

import cli
import io
import system
import ./bake { Face }
import ./camera { View }
import ./face_table
import ./failure { Failure }
import ./file_paths
import ./level { Level }
import ./merge
import ./mesh
import ./output { Output, OutputKind }
import ./picture { Style }
import ./quad
import ./safeguards
import ./voxel_box { VoxelBox }

// The only way to change a file is to save an output, once the system has said it isn't the level.
claim never uses files except [files.read, io.save_or_print]

claim before io.save_or_print(out, _) {
  any cli.read<Options>(_, _, _, _, _) returned options {
    match out {
      some(path) => io.is_same_file(path, options.level_file.path()) returned false
      none => file_paths.gets_standard_output(options.level_file.path()) returned false
    }
  }
}

// Bakes ambient occlusion into the corners of a voxel level's faces.
data Options {
  level_file: cli.File,
  picture_file: cli.FileOrDash?,  // write an isometric picture as SVG
  table_file: cli.FileOrDash?,  // write the values of each face as CSV
  mesh_file: cli.FileOrDash?,  // write a mesh with colored vertices as PLY
  box: VoxelBox?,  // bake only the voxels from this lowest one to this highest one
  merge: Bool,  // join the mesh's faces into rectangles where they look alike
  diagonals: Bool,  // draw each face's split, in pink where the other would change the shadow
  view: View = :se,  // the corner that the picture is seen from
}
  where picture_file is not none or table_file is not none or mesh_file is not none,
    "give at least one of --picture, --table and --mesh",
    mesh_file is not none or not merge, "--merge needs --mesh"

Options is cli.Cli {
  level_file as "LEVEL",
  picture_file as "-p --picture FILE",
  table_file as "-t --table FILE",
  mesh_file as "-m --mesh FILE",
  box as "--box X0,Y0,Z0,X1,Y1,Z1",
  merge as "--merge",
  diagonals as "-d --diagonals",
  view as "--view"
}

// The outputs that were asked for, in the order of saving.
fn Options.outputs(self) -> List<Output> {
  var outputs = List<Output>()
  if @table_file is some(place) { outputs.push(Output { kind: :csv, place }) }
  if @picture_file is some(place) { outputs.push(Output { kind: :svg, place }) }
  if @mesh_file is some(place) { outputs.push(Output { kind: :ply, place }) }
  outputs
}

fn read_level(file: cli.File) -> Level {
  bytes = io.read(file.path()) catch e { fail Failure.read_failed(e.unquoted()) }

  // A byte that isn't UTF-8 is harmless in a comment, and in a row it's reported by its place.
  level.parse(bytes.utf8_lossy()) catch e {
    fail Failure.bad_level(match e {
      level.Mistake(at) => "{file.text()}:{at.line}:{at.column}: {at.problem.message}"
      level.NoRows(_) => "{file.text()}: the level has no rows"
    })
  }
}

fn run(options: Options) {
  // Each writer gets the level's own faces and colors, and the user's options.
  claim before face_table.write(faces, _) { are_baked_from(faces, options) }
  claim before picture.write(faces, style, _) { is_picture_for(faces, style, options) }
  claim before mesh.write(quads, palette, _) { is_mesh_for(quads, palette, options) }

  // A run that succeeds has written just the outputs that were asked for, and no save has failed.
  claim if succeeds { was_each_written_once(options) }
  claim if succeeds { io.save_or_print never failed }

  // Nothing is saved until every output is known to spare the others, and the user's own files.
  claim before io.save_or_print(_, _) { were_found_apart(options) and were_cleared(options) }

  grid = read_level(options.level_file)
  outputs = options.outputs()
  safeguards.check(options.level_file.path(), outputs)

  faces = bake.faces(grid, options.box else voxel_box.everywhere)
  style = Style { view: options.view, palette: grid.palette, shows_diagonals: options.diagonals }
  for done, output in outputs {
    invariant every kind: OutputKind {
      times_written(kind) == outputs[..done].count(past => past.kind == kind)
    }

    match output.kind {
      :csv => save(output, add => face_table.write(faces, add))
      :svg => save(output, add => picture.write(faces, style, add))
      :ply => {
        quads = if options.merge { merge.rectangles(faces) } else { quad.one_each(faces) }
        save(output, add => mesh.write(quads, grid.palette, add))
      }
    }
  }
}

fn save(output: Output, fill: fn(fn([u8]) fails io.Error) fails io.Error) {
  io.save_or_print(output.place.path(), fill) catch e {
    fail Failure.write_failed("the {output.kind.noun} wasn't written: {e.unquoted()}")
  }
}

fn main() -> u8 {
  // The run gets the options just as they were read.
  claim before run(given) {
    any cli.read<Options>(_, _, _, _, _) returned parsed { given == parsed }
  }

  // --help also exits with 0, and comes from cli.read as a failure.
  claim result != 0 or cli.read<Options>(_, _, _, _, _) failed or run returned _

  // A refused run changes no file.
  claim if result == 1 or result == 2 { io.save_or_print never called }

  options = cli.read<Options>("aobake", reject_repeats: true) catch e { return cli.report(e) }
  run(options) catch failure {
    return match failure {
      :bad_level(message) => report(1, message)
      :read_failed(message) | :refused(message) => report(2, message)
      :write_failed(message) => report(3, message)
    }
  }

  0
}

fn report(exit_code: u8, message: Str) -> u8 {
  io.report(exit_code, "aobake: {system.unquoted_line(message)}")
}
