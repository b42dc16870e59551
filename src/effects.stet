// What each command is meant to do, for `run`'s claims to compare it with. The shop's invariants
// say what any change may do, and these say that it's what was asked for. Only proofs use this.
part of commands

spec fn sends_reply(command: Command, ticket: Ticket, reply: Reply) -> Bool {
  command is :reply(to, sent) and to == ticket and sent == reply
}
