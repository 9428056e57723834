// Refuses a run that could lose one of the user's files, before anything is written.
import io
import ./failure { Failure }
import ./file_paths { final_name, is_same_place, start_of_replaced }
import ./output { Output }

// The user sees only the first refusal, so these keep the order that NOTES.md gives.
pub fn check(level_path: Path, outputs: [Output]) {
  {
    refuse_clashes(level_path, outputs)
    refuse_saving_name("the level", level_path)
    for output in outputs { refuse_saving_name(output.kind.option, output.place.path()) }
    refuse_other_files(outputs)
  } catch io.Error(e) {
    fail Failure.write_failed(e.unquoted())
  }
}

fn refuse_clashes(level_path: Path, outputs: [Output]) {
  for index, Output { kind, place } in outputs {
    invariant every later in 0..index {
      every earlier in 0..later {
        is_same_place(outputs[earlier].place.path(), outputs[later].place.path()) returned false
      }
    }

    if is_same_place(place.path(), level_path) {
      fail Failure.refused("{kind.option} would overwrite the level")
    }

    for earlier in outputs[..index] {
      if is_same_place(earlier.place.path(), place.path()) {
        fail Failure.refused("{kind.option} and {earlier.kind.option} can't go to the same place")
      }
    }
  }
}

// A save first writes to a name with this ending, and deletes a file that it finds there.
const saving_suffix = ".saving~"

fn refuse_saving_name(subject: Str, place: Path?) {
  path: Path = place else "/dev/stdout"
  leads_to_one = final_name(path) is some(name) and name.ends_with(saving_suffix)
  if leads_to_one or path.display().ends_with(saving_suffix) {
    fail Failure.refused("{subject} can't be a {saving_suffix} file, since a save may delete that")
  }
}

fn refuse_other_files(outputs: [Output]) {
  for done, Output { kind, place } in outputs {
    invariant every earlier in outputs[..done] {
      if earlier.place.file() is some(file) {
        any start_of_replaced(path) returned start {
          path == file.path() and earlier.kind.may_replace(start)
        }
      }
    }

    file = place.file() else continue
    start = start_of_replaced(file.path()) catch e {
      fail Failure.write_failed("{kind.option} can't read what it would replace: {e.unquoted()}")
    }

    if not kind.may_replace(start) {
      fail Failure.refused("{kind.option} would replace {file.text()}, which isn't a {kind.noun}")
    }
  }
}
