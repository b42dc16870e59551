// Why a request was rejected. The client gets "ERR", the case's name and its message.
pub table Rejection | message: Str {
  unknown_command   | "that isn't a command"
  bad_arguments     | "the command has too many arguments, or too few"
  bad_name          | "a name has 1 to 64 letters, digits or any of -_./#"
  bad_description   | "a description has 1 to 500 bytes, and no control characters"
  duplicate         | "that has already been recorded"
  conflict          | "that wasn't recorded, and needs another reference, as this one is taken"
  no_hello          | "say who you are first, with HELLO"
  no_such_job       | "no job has that ticket"
  closed            | "the job is closed"
  held              | "the job is held for another technician"
  hands_full        | "you already have another job"
  not_yours         | "you haven't taken that job"
  bad_status        | "there's no such status"
  too_many_jobs     | "the shop has as many open jobs as it can hold"
  bad_count         | "a part's count is from 1 to 10000, and a star joins it to a name: 2*screen"
  too_many_parts    | "that's more parts than can be kept"
  short             | "there aren't that many"
  bad_condition     | "a condition looks like: screen & (a | 2*b) & @approved"
  ambiguous         | "use parentheses to mix & with |"
  too_complex       | "a condition has at most 16 terms, and 64 ways to be met"
  parked            | "the job is still waiting"
  reply_used        | "that reply has already woken this job, so ask for one with a new name"
  too_many_replies  | "the job has as many replies as it can hold"
  no_such_order     | "no order has that reference"
  order_closed      | "nothing is owed on that order"
  too_many_orders   | "the shop has as many open orders as it can hold"
  busy              | "the server couldn't answer in time"
}

pub fn Rejection.reply(self) -> Text { "ERR {@name} {@message}" }
