// What each command is meant to do, for `run`'s claims to compare it with. The shop's invariants
// say what any change may do, and these say that it's what was asked for. Only proofs use this.
part of commands

// Who sent the command, if it says.
spec fn sender_of(command: Command) -> Technician? {
  match command {
    :take_job(technician, _) | :release(technician, _) | :complete(technician, _) => technician
    :park(technician, _, _) | :put_back(technician, _, _) => technician
    :cancel(sender, _) | :scrap(sender, _, _, _) => sender
    else => none
  }
}

spec fn sends_reply(command: Command, ticket: Ticket, reply: Reply) -> Bool {
  command is :reply(to, sent) and to == ticket and sent == reply
}

// How many of a part the command brings into the shop, which is negative if they leave.
spec fn arrivals(command: Command, was: Shop, part: Part) -> Int {
  match command {
    :deliver(_, _, parts) => parts.get(part) else 0
    :withdraw(_, parts) | :scrap(_, _, _, parts) => -(parts.get(part) else 0)
    :complete(_, ticket) => -was.shelf.count_reserved(ticket, part)
    else => 0
  }
}

// How many of a part the order should be owed after the command.
spec fn still_owed(command: Command, was: Shop, name: OrderName, part: Part) -> Int {
  owed = was.book.owed(name, part)
  match command {
    :order(it, parts) if it == name => parts.get(part) else 0
    :deliver(_, order, parts) if order == name => max(owed - (parts.get(part) else 0), 0)
    :give_up(it, chosen) if it == name and (chosen is none or chosen == part) => 0
    else => owed
  }
}

spec fn sent_note(command: Command) -> (Note, Movement)? {
  match command {
    :deliver(note, none, parts) => (note, :delivery(parts))
    :deliver(note, some(order), parts) => (note, :receipt(order, parts))
    :withdraw(note, parts) => (note, :withdrawal(parts))
    :scrap(_, note, ticket, parts) => (note, :write_off(ticket, parts))
    else => none
  }
}

spec fn is_repeat(command: Command, was: Shop) -> Bool {
  match command {
    :add(ticket, description) => was.jobs.row(ticket)?.description == description
    :reply(ticket, reply) =>
      was.jobs.row(ticket) is some(job) and job.is_open() and was.has_heard(ticket, reply)
    :order(name, parts) => was.book.is_repeat(name, parts)
    else => sent_note(command) is some((note, movement)) and was.shelf.is_repeat(note, movement)
  }
}

// Whether something else has been recorded under the command's ticket or reference.
spec fn is_conflict(command: Command, was: Shop) -> Bool {
  match command {
    :add(ticket, description) =>
      was.jobs.row(ticket) is some(job) and job.description != description
    :order(name, parts) => was.book.is_conflict(name, parts)
    else => sent_note(command) is some((note, movement)) and was.shelf.is_conflict(note, movement)
  }
}

// The status that the command gives this job, if it gives it one.
spec fn new_status(command: Command, was: Shop, ticket: Ticket, times: Times) -> Status? {
  match command {
    :add(it, _) if it == ticket => :ready
    :take_job(technician, chosen) if (chosen else was.next_for(technician, times.now)) == ticket =>
      :taken(Hold { technician, until: times.lease_ends })
    :release(_, it) if it == ticket => :ready
    :park(technician, it, condition) if it == ticket => :parked(technician, condition)
    :complete(_, it) if it == ticket => :done
    :cancel(_, it) if it == ticket => :canceled
    else => none
  }
}

// How many of a part the command returns from this job.
spec fn count_returned(command: Command, ticket: Ticket, part: Part) -> Int {
  if command is :put_back(_, it, parts) and it == ticket { parts.get(part) else 0 } else { 0 }
}

// Whether the job has that status, or has woken from it with all that one of its ways needs.
spec fn is_left_as(
  shop: Shop,
  was: Shop,
  command: Command,
  ticket: Ticket,
  status: Status?,
  times: Times,
) -> Bool {
  identical(shop.jobs.row(ticket)?.status, status)
    or (status is some(:parked(technician, condition))
      and shop.jobs.row(ticket)?.status is some(:woken(hold))
      and hold == Hold { technician, until: times.keep_ends }
      and any way in condition.ways { has_gained(shop, was, command, ticket, way) })
}

spec fn has_gained(shop: Shop, was: Shop, command: Command, ticket: Ticket, way: Way) -> Bool {
  (every reply in way.replies { shop.has_heard(ticket, reply) }) and every part: Part {
    shop.shelf.count_reserved(ticket, part)
      == was.shelf.count_reserved(ticket, part)
        - count_returned(command, ticket, part)
        + (way.parts.get(part) else 0)
  }
}

// ## What a command does to jobs
// `run` claims each of these, and says what it means.

spec fn moves_just_its_job(shop: Shop, was: Shop, command: Command, times: Times) -> Bool {
  opaque
  every ticket: Ticket {
    status = new_status(command, was, ticket, times) else was.jobs.row(ticket)?.status
    is_left_as(shop, was, command, ticket, status, times)
  }
}

spec fn gives_just_its_reply(shop: Shop, was: Shop, command: Command) -> Bool {
  opaque
  every ticket: Ticket, reply: Reply {
    shop.has_heard(ticket, reply)
      == (was.has_heard(ticket, reply) or sends_reply(command, ticket, reply))
  }
}

spec fn uses_up_just_named_replies(shop: Shop, was: Shop, command: Command, times: Times) -> Bool {
  opaque
  every ticket: Ticket, reply: Reply {
    status = new_status(command, was, ticket, times) else was.jobs.row(ticket)?.status
    had_it = was.counts_reply(ticket, reply) or sends_reply(command, ticket, reply)
    is_used_up = status is some(:parked(_, condition))
      and condition.names(reply)
      and shop.jobs.row(ticket)?.status is some(:woken(_))
    shop.counts_reply(ticket, reply) == (had_it and not is_used_up)
  }
}

spec fn spares_taken_jobs_parts(shop: Shop, was: Shop, command: Command, now: Moment) -> Bool {
  opaque
  every ticket: Ticket, part: Part {
    held = was.shelf.count_reserved(ticket, part)
    loss = held - shop.shelf.count_reserved(ticket, part)
    if was.jobs.row(ticket)?.status is some(:taken(hold))
        and now < hold.until
        and held > 0
        and sender_of(command) != hold.technician {
      identical(shop.jobs.row(ticket)?.status, was.jobs.row(ticket)?.status)
        and (loss == 0 or shop.shelf.on_hand(part) == was.shelf.on_hand(part) - loss)
    }
  }
}

spec fn spares_parked_jobs_parts(shop: Shop, was: Shop, command: Command) -> Bool {
  opaque
  every ticket: Ticket, owner: Technician, part: Part {
    loss = was.shelf.count_reserved(ticket, part) - shop.shelf.count_reserved(ticket, part)
    if was.is_parked_by(ticket, owner) and loss > 0 {
      match command {
        :cancel(_, canceled) => canceled == ticket
        :put_back(sender, _, _) => sender == owner and loss <= count_returned(command, ticket, part)
        :scrap(sender, _, it, parts) =>
          sender == owner and it == ticket and loss == (parts.get(part) else 0)
        else => false
      }
    }
  }
}

spec fn spares_queued_jobs_parts(shop: Shop, was: Shop, command: Command) -> Bool {
  opaque
  every ticket: Ticket, part: Part {
    loss = was.shelf.count_reserved(ticket, part) - shop.shelf.count_reserved(ticket, part)
    if was.jobs.row(ticket)?.status is some(:ready | :woken(_)) and loss > 0 {
      command is :cancel(_, it) | :scrap(_, _, it, _) and it == ticket
    }
  }
}

// The search for these is too long if it covers every command at once, so `run` first proves this
// for each command that can wake a job.
spec fn treats_jobs_rightly(shop: Shop, was: Shop, command: Command, times: Times) -> Bool {
  moves_just_its_job(shop, was, command, times)
    and gives_just_its_reply(shop, was, command)
    and uses_up_just_named_replies(shop, was, command, times)
    and spares_taken_jobs_parts(shop, was, command, times.now)
    and spares_parked_jobs_parts(shop, was, command)
    and spares_queued_jobs_parts(shop, was, command)
}
