// Why a run stopped. Each case holds the message for the user.
pub type Failure =
  | bad_level(Text)
  | read_failed(Text)
  | refused(Text)       // Going on could lose one of the user's files.
  | write_failed(Text)  // An output couldn't be written, or its path couldn't be checked.
