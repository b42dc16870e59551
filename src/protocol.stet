// Parses a line into a request. README.md lists the commands.
import ./names { Description, Ticket, parse_description, parse_name }
import ./rejection { Rejection }

pub type Request = command(Command)

// A request that changes the shop.
pub type Command = add(ticket: Ticket, description: Description)

pub fn parse(line: [u8]) -> Request {
  (verb, rest) = cut_word(line.utf8() else fail Rejection.unknown_command)
  match verb.upper_ascii()[..] {
    "ADD" => {
      (ticket, description) = name_and_text(rest)
      :command(:add(ticket, parse_description(description)))
    }
    else => fail Rejection.unknown_command
  }
}

// Returns the first word and what follows it, without the spaces around either.
fn cut_word(text: Str) -> (Str, Str) {
  (word, rest) = text.trim().cut(' ')
  (word, (rest else "").trim())
}

fn name_and_text(arguments: Str) -> (names.Name, Str) {
  (name, text) = cut_word(arguments)
  if text.is_empty() { fail Rejection.bad_arguments }
  (parse_name(name), text)
}
