// What each command is meant to do, for `run`'s claims to compare it with. The shop's invariants
// say what any change may do, and these say that it's what was asked for. Only proofs use this.
part of commands

spec fn sends_reply(command: Command, ticket: Ticket, reply: Reply) -> Bool {
  command is :reply(to, sent) and to == ticket and sent == reply
}

// How many of a part the command brings into the shop, which is negative if they leave.
spec fn arrivals(command: Command, was: Shop, part: Part) -> Int {
  match command {
    :deliver(_, parts) => parts.get(part) else 0
    :withdraw(_, parts) => -(parts.get(part) else 0)
    :complete(_, ticket) => -was.shelf.count_reserved(ticket, part)
    else => 0
  }
}

spec fn uses_note(command: Command, note: Note) -> Bool {
  command is :deliver(used, _) | :withdraw(used, _) and used == note
}
