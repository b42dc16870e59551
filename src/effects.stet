// What each command is meant to do, for `run`'s claims to compare it with. The shop's invariants
// say what any change may do, and these say that it's what was asked for. Only proofs use this.
part of commands

spec fn sends_reply(command: Command, ticket: Ticket, reply: Reply) -> Bool {
  command is :reply(to, sent) and to == ticket and sent == reply
}

// How many of a part the command brings into the shop, which is negative if they leave.
spec fn arrivals(command: Command, was: Shop, part: Part) -> Int {
  match command {
    :deliver(_, _, parts) => parts.get(part) else 0
    :withdraw(_, parts) => -(parts.get(part) else 0)
    :complete(_, ticket) => -was.shelf.count_reserved(ticket, part)
    else => 0
  }
}

spec fn sent_note(command: Command) -> (Note, Movement)? {
  match command {
    :deliver(note, order, parts) => (note, Movement.arrival(order, parts))
    :withdraw(note, parts) => (note, :withdrawal(parts))
    else => none
  }
}

spec fn is_repeat(command: Command, was: Shop) -> Bool {
  match command {
    :add(ticket, description) => was.jobs.row(ticket)?.description == description
    :reply(ticket, reply) =>
      was.jobs.row(ticket) is some(job) and job.is_open() and was.has_heard(ticket, reply)
    else => sent_note(command) is some((note, movement)) and was.shelf.is_repeat(note, movement)
  }
}

// Whether something else has been recorded under the command's ticket or reference.
spec fn is_conflict(command: Command, was: Shop) -> Bool {
  match command {
    :add(ticket, description) =>
      was.jobs.row(ticket) is some(job) and job.description != description
    else => sent_note(command) is some((note, movement)) and was.shelf.is_conflict(note, movement)
  }
}

// The status that the command gives this job, if it gives it one.
spec fn new_status(command: Command, was: Shop, ticket: Ticket, times: Times) -> Status? {
  match command {
    :add(it, _) if it == ticket => :ready
    :take_job(technician, chosen) if (chosen else was.next_for(technician, times.now)) == ticket =>
      :taken(Hold { technician, until: times.lease_ends })
    :release(_, it) if it == ticket => :ready
    :park(technician, it, condition) if it == ticket => :parked(technician, condition)
    :complete(_, it) if it == ticket => :done
    :cancel(it) if it == ticket => :canceled
    else => none
  }
}

// How many of a part the command returns from this job.
spec fn count_returned(command: Command, ticket: Ticket, part: Part) -> Int {
  if command is :put_back(_, it, parts) and it == ticket { parts.get(part) else 0 } else { 0 }
}

// Whether the job has that status, or has woken from it with all that one of its ways needs.
spec fn is_left_as(
  shop: Shop,
  was: Shop,
  command: Command,
  ticket: Ticket,
  status: Status?,
  times: Times,
) -> Bool {
  identical(shop.jobs.row(ticket)?.status, status)
    or (status is some(:parked(technician, condition))
      and shop.jobs.row(ticket)?.status is some(:woken(hold))
      and hold == Hold { technician, until: times.keep_ends }
      and any way in condition.ways { has_gained(shop, was, command, ticket, way) })
}

spec fn has_gained(shop: Shop, was: Shop, command: Command, ticket: Ticket, way: Way) -> Bool {
  (every reply in way.replies { shop.has_heard(ticket, reply) }) and every part: Part {
    shop.shelf.count_reserved(ticket, part)
      == was.shelf.count_reserved(ticket, part)
        - count_returned(command, ticket, part)
        + (way.parts.get(part) else 0)
  }
}
