// Parses a line into a request. README.md lists the commands.
import ./condition { Condition, parse_condition }
import ./job { Stage }
import ./names {
  Description, Name, Note, OrderName, Part, Reply, Technician, Ticket, parse_description,
  parse_name,
}
import ./parts { Count, Parts, max_count, parse_count, parse_parts }
import ./rejection { Rejection }

pub type Request = hello(Technician) | wait(Technician) | query(Query) | command(Command)

// A request that only reads. With no stage, `jobs` lists all that are open.
pub type Query =
  | show(ticket: Ticket)
  | jobs(stage: Stage?, after: Ticket?)
  | unanswered_jobs(after: Ticket?)
  | stock(after: Part?)
  | advise(limit: Count)
  | orders(after: OrderName?)
  | shopping(after: Part?)

// A request that changes the shop. A `sender` is none if the connection has sent no HELLO.
pub type Command =
  | add(ticket: Ticket, description: Description)
  | take_job(technician: Technician, chosen: Ticket?)
  | release(technician: Technician, ticket: Ticket)
  | park(technician: Technician, ticket: Ticket, condition: Condition)
  | put_back(technician: Technician, ticket: Ticket, parts: Parts)
  | complete(technician: Technician, ticket: Ticket)
  | cancel(sender: Technician?, ticket: Ticket)
  | reply(ticket: Ticket, reply: Reply)
  | deliver(note: Note, order: OrderName?, parts: Parts)  // With an order, it's RECEIVE.
  | withdraw(note: Note, parts: Parts)
  | scrap(sender: Technician?, note: Note, ticket: Ticket, parts: Parts)
  | order(name: OrderName, parts: Parts)
  | give_up(name: OrderName, part: Part?)

// `sender` is the name that the connection has given, if any.
pub fn parse(line: [u8], sender: Technician?) -> Request {
  (verb, rest) = cut_word(line.utf8() else fail Rejection.unknown_command)
  match verb.upper_ascii()[..] {
    "HELLO" => :hello(one_name(rest))
    "ADD" => {
      (ticket, description) = name_and_text(rest)
      :command(:add(ticket, parse_description(description)))
    }
    "TAKE" => :command(:take_job(known(sender), optional_name(rest)))
    "WAIT" => if rest.is_empty() { :wait(known(sender)) } else { fail Rejection.bad_arguments }
    "RELEASE" => :command(:release(known(sender), one_name(rest)))
    "PARK" => {
      (ticket, condition) = name_and_text(rest)
      :command(:park(known(sender), ticket, parse_condition(condition)))
    }
    "RETURN" => {
      (ticket, parts) = name_and_text(rest)
      :command(:put_back(known(sender), ticket, parse_parts(parts)))
    }
    "DONE" => :command(:complete(known(sender), one_name(rest)))
    "CANCEL" => :command(:cancel(sender, one_name(rest)))
    "REPLY" => {
      (ticket, reply) = name_and_text(rest)
      :command(:reply(ticket, one_name(reply.trim_prefix("@"))))
    }
    "DELIVER" => {
      (note, parts) = name_and_text(rest)
      :command(:deliver(note, none, parse_parts(parts)))
    }
    "RECEIVE" => {
      (note, arguments) = name_and_text(rest)
      (order, parts) = name_and_text(arguments)
      :command(:deliver(note, order, parse_parts(parts)))
    }
    "WITHDRAW" => {
      (note, parts) = name_and_text(rest)
      :command(:withdraw(note, parse_parts(parts)))
    }
    "SCRAP" => {
      (note, arguments) = name_and_text(rest)
      (ticket, parts) = name_and_text(arguments)
      :command(:scrap(sender, note, ticket, parse_parts(parts)))
    }
    "ORDER" => {
      (name, parts) = name_and_text(rest)
      :command(:order(name, parse_parts(parts)))
    }
    "DROP" => {
      (name, part) = cut_word(rest)
      :command(:give_up(one_name(name), optional_name(part)))
    }
    "ORDERS" => :query(:orders(optional_name(rest)))
    "STOCK" => :query(:stock(optional_name(rest)))
    "ADVISE" => :query(:advise(if rest.is_empty() { max_count } else { parse_count(rest) }))
    "SHOPPING" => :query(:shopping(optional_name(rest)))
    "SHOW" => :query(:show(one_name(rest)))
    "JOBS" => {
      (stage, after) = cut_word(rest)
      if stage.equals_no_case_ascii("unanswered") {
        return :query(:unanswered_jobs(optional_name(after)))
      }

      :query(:jobs(parse_stage(stage), optional_name(after)))
    }
    else => fail Rejection.unknown_command
  }
}

fn known(sender: Technician?) -> Technician { sender else fail Rejection.no_hello }

// Returns the first word and what follows it, without the spaces around either.
fn cut_word(text: Str) -> (Str, Str) {
  (word, rest) = text.trim().cut(' ')
  (word, (rest else "").trim())
}

fn name_and_text(arguments: Str) -> (Name, Str) {
  (name, text) = cut_word(arguments)
  if text.is_empty() { fail Rejection.bad_arguments }
  (parse_name(name), text)
}

fn one_name(arguments: Str) -> Name { optional_name(arguments) else fail Rejection.bad_arguments }

fn optional_name(arguments: Str) -> Name? {
  match arguments.words().list() {
    [] => none
    [word] => parse_name(word)
    else => fail Rejection.bad_arguments
  }
}

fn parse_stage(word: Str) -> Stage? {
  name = word.lower_ascii()
  if name is "" | "open" { return none }
  some(Stage.from_name(name) else fail Rejection.bad_status)
}
