// Folders and command lines in which any name can stand in any place, as it can after a slip. Like
// the model, this imports none of the program.
import random { Rng }
import ./known_meshes

pub table Kind | option: Str {
  csv          | "--table"
  svg          | "--picture"
  ply          | "--mesh"
}

// README.md's rule for telling an output by its start.
pub fn kind_of(contents: [u8]) -> Kind? {
  if contents.starts_with("x,y,z,side,material,ao0,ao1,ao2,ao3,split") { return :csv }
  if contents.starts_with("<svg xmlns=") { return :svg }
  if contents.starts_with("ply\nformat ascii 1.0") { return :ply }
  if contents.starts_with("ply\r\nformat ascii 1.0") { return :ply }
  none
}

pub const old_table = "x,y,z,side,material,ao0,ao1,ao2,ao3,split\n9,9,9,top,#,0,0,0,0,0\n"
pub const old_picture = "<svg xmlns='http://www.w3.org/2000/svg'></svg>\n"

// `files` has each file's contents, and `links` each symbolic link's target.
pub data Slip {
  files: Map<Text, Text> = Map(),
  links: Map<Text, Text> = Map(),
  level: Text = "",
  outputs: List<(Kind, Text)> = [],
}

fn pick(edit rng: Rng, choices: [Text]) -> Text { choices[rng.below(choices.size)] }

// Each of `names` is a file, a link to another of them, or missing. No links form a loop.
pub fn draw(seed: u64, names: [Text]) -> Slip {
  var rng = random.new(seed), slip = Slip {}
  contents: List<Text> = [
    "#\n",
    "b = #e0906c\nb#\n",
    "",
    "My notes.\n",
    old_table,
    old_picture,
    known_meshes.post(),
  ]
  var shuffled = copy names
  rng.shuffle(edit shuffled)
  for index, name in shuffled {
    match rng.below(4) {
      0 => {}
      1 if index > 0 => slip.links[name] = pick(edit rng, shuffled[..index])
      else => slip.files[name] = pick(edit rng, contents)
    }
  }

  // Most runs get a good level, so that they reach the outputs.
  slip.level = pick(edit rng, names)
  if rng.below(4) > 0 { slip.files[slip.file_behind(slip.level)] = "#\n\nc\n" }
  for kind in Kind.all {
    if rng.below(2) == 0 { slip.outputs.push((kind, pick(edit rng, names))) }
  }

  // One more output, which may repeat an option.
  if rng.below(4) == 0 {
    slip.outputs.push((Kind.all[rng.below(3)], pick(edit rng, names)))
  }

  slip
}

pub fn Slip.file_behind(self, name: Str) -> Text {
  if @links.get(name) is some(target) { @file_behind(target) } else { name }
}

pub fn Slip.arguments(self) -> Text {
  @level + @outputs.map(((kind, name)) => " {kind.option} {name}").join("")
}
