// Tests the picture that the command draws, of a whole level or of a box.
import server/scenarios { CommandResult, run_command, write_file }
import ./camera { View }
import ./command { with_tool }
import ./known_pictures
import ./model
import ./pixels
import ./svg_reader { attribute, floats }

test "a picture's text is the same from one release to the next" with scenarios {
  (text, options, expected) = each(
    ("b = #e0906c\n##\n#b\n\n#\n", "--diagonals --box 1,0,1,1,0,1", known_pictures.boxed_brick),
    ("b = #e0906c\n#b\n", "--view nw", known_pictures.pair_from_nw),
  )
  with_tool(() => {
    write_file("level", text)
    expect run_command("level --picture - {options}") == CommandResult { stdout: expected }
  })
}

test "an open top is drawn in the color that the level gives it" with scenarios {
  with_tool(() => {
    write_file("brick", "b = #c9694a\nb\n")
    expect run_command("brick -p -").stdout.contains("fill='#c9694a'")
  })
}

test "diagonals are drawn only on request" with scenarios {
  with_tool(() => {
    expect run_command("lone -p -").stdout.count("<line ") == 0
    expect run_command("lone -p - --diagonals").stdout.count("<line ") == 3
  })
}

// `option` is how the command is asked for `view`. Only a box can leave the backs of faces in view.
fn expect_picture(drawn: model.Drawing, option: Str, view: Str, box: model.VoxelBox? = none) {
  box_option = if box is some(given) { " {given.option()}" } else { "" }
  with_tool(() => {
    write_file("level", drawn.text)
    outcome = run_command("level -p -{option}{box_option}")
    expect outcome.exit_code == 0 and outcome.stderr == ""
    expected = pixels.of_table(drawn.csv(box), drawn.colors, view, culls: box is not none)
    expect pixels.first_difference(pixels.of_svg(outcome.stdout), expected) is none
  })
}

test "the picture is what an engine with a depth buffer would draw from the table" (
  seed: u64,
  view: View,
) with scenarios {
  expect_picture(model.drawing(seed, 7), " --view {view.name}", view.name)
}

test "each view of a larger level is seen from the corner that it names" with scenarios {
  (option, view) = each(
    ("", "se"),
    (" --view se", "se"),
    (" --view sw", "sw"),
    (" --view nw", "nw"),
    (" --view ne", "ne"),
  )
  drawn = model.drawing(1, 24)
  expect drawn.voxels.size > 2000 and 0 < drawn.colors.size
  expect_picture(drawn, option, view)
}

test "a box's picture is what an engine would draw from the box's table" (
  seed: u64,
  box_seed: u64,
  view: View,
) with scenarios {
  drawn = model.drawing(seed, 7)
  expect_picture(drawn, " --view {view.name}", view.name, drawn.box(box_seed))
}

test "a box is drawn and framed as if it were alone, even where the level would hide it"
    with scenarios {
  with_tool(() => {
    write_file("alone", "....\n...b\n")
    write_file("hidden", "#...\n...b\n\n.\n\n.\n.\n.\n.....#\n")
    expect run_command("hidden -p -").stdout.count("<use ") == 2 * 3  // b isn't drawn.
    svg = run_command("hidden -p - --box 2,0,0,9,1,9").stdout
    expect svg == run_command("alone -p -").stdout
    expect floats(attribute(svg, "viewBox")) == [-4.29, 0.0, 119.43, 128.0]
  })
}

test "a box whose faces all look away has an empty picture" with scenarios {
  with_tool(() => {
    write_file("air", ".\n")
    expect run_command("nook -t - --box 0,0,0,0,0,0").stdout.lines().size == 1 + 3
    expect run_command("nook -p - --box 0,0,0,0,0,0") == run_command("air -p -")
  })
}
