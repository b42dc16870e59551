// Why a request was rejected. The client gets "ERR", the case's name and its message.
pub table Rejection | message: Str {
  unknown_command   | "that isn't a command"
  bad_arguments     | "the command has too many arguments, or too few"
  bad_name          | "a name has 1 to 64 letters, digits or any of -_./#"
  bad_description   | "a description has 1 to 500 bytes, and no control characters"
  duplicate         | "that has already been recorded"
}

pub fn Rejection.reply(self) -> Text { "ERR {@name} {@message}" }
