// Says what the claims in main.stet mean. It goes by the options' own fields, and not by the list
// of outputs that the command makes from them.
part of main

import ./level { Palette }
import ./quad { Quad }

spec fn place_for(options: Options, kind: OutputKind) -> cli.FileOrDash? {
  match kind {
    :csv => options.table_file
    :svg => options.picture_file
    :ply => options.mesh_file
  }
}

// Whether these faces are the bake of what was read from the level's file, in the box that was
// asked for, or else everywhere.
spec fn are_baked_from(faces: [Face], options: Options) -> Bool {
  any io.read(from, _) returned bytes {
    from == options.level_file.path() and any level.parse(text) returned grid {
      text == bytes.utf8_lossy() and any bake.faces(source, box) returned baked {
        identical(source, grid)
          and box == (options.box else voxel_box.everywhere)
          and baked == faces
      }
    }
  }
}

spec fn is_from_the_level(palette: Palette) -> Bool {
  any level.parse(_) returned grid { identical(palette, grid.palette) }
}

spec fn is_picture_for(faces: [Face], style: Style, options: Options) -> Bool {
  are_baked_from(faces, options)
    and style.view == options.view
    and style.shows_diagonals == options.diagonals
    and is_from_the_level(style.palette)
}

spec fn is_mesh_for(quads: [Quad], palette: Palette, options: Options) -> Bool {
  is_from_the_level(palette)
    and if options.merge {
      any merge.rectangles(faces) returned merged {
        merged == quads and are_baked_from(faces, options)
      }
    } else {
      any quad.one_each(faces) returned plain { plain == quads and are_baked_from(faces, options) }
    }
}

spec fn times_written(kind: OutputKind) -> Int {
  match kind {
    :csv => face_table.write.calls.size
    :svg => picture.write.calls.size
    :ply => mesh.write.calls.size
  }
}

// Whether each writer has run once if its output was asked for, and otherwise never.
spec fn was_each_written_once(options: Options) -> Bool {
  every kind: OutputKind {
    times_written(kind) == if place_for(options, kind) is none { 0 } else { 1 }
  }
}

// Whether each pair of outputs was found to go to two different places.
spec fn were_found_apart(options: Options) -> Bool {
  every first: OutputKind {
    every second: OutputKind {
      if Int(first) < Int(second)
          and place_for(options, first) is some(one)
          and place_for(options, second) is some(other) {
        file_paths.is_same_place(one.path(), other.path()) returned false
      }
    }
  }
}

// Whether each output that names a file was found to replace nothing but its own kind.
spec fn were_cleared(options: Options) -> Bool {
  every kind: OutputKind {
    if place_for(options, kind) is some(place) and place.file() is some(file) {
      any file_paths.start_of_replaced(path) returned start {
        path == file.path() and kind.may_replace(start)
      }
    }
  }
}
