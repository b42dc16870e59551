// Lemmas which show that waking jobs keeps the shop's invariants.
part of shop

// Whether the only news for parked jobs is that more of these parts may be free.
spec fn Shop.has_only_freed(self, was: Shop, parts: [Part]) -> Bool {
  (every part: Part { parts.has(part) or @shelf.free(part) == was.shelf.free(part) })
    and (every ticket: Ticket, part: Part {
      @shelf.count_reserved(ticket, part) <= was.shelf.count_reserved(ticket, part)
    })
    and every ticket: Ticket {
      if @jobs.row(ticket)?.status is some(:parked(_, _)) {
        identical(@jobs.row(ticket), was.jobs.row(ticket))
      }
    }
}

proof fn waking_is_safe(was: Shop, partway: Shop, after: Shop, times: Times) {
  require partway.is_safe_step(was, times.now), after.has_only_woken(partway, times)
  claim after.is_safe_step(was, times.now)
}

proof fn due_jobs_want_the_parts(was: Shop, partway: Shop, parts: [Part]) {
  require partway.has_only_freed(was, parts), was.is_settled()
  claim every ticket: Ticket {
    if partway.is_due(ticket) { partway.wants_any(ticket, parts) }
  }
}

// Trying a job doesn't add to the pairs in which one job would wake without the other's new parts.
proof fn trying_adds_no_overtaking(
  was: Shop,
  before: Shop,
  after: Shop,
  ticket: Ticket,
  has_woken: Bool,
  times: Times,
) {
  require after.has_tried(before, ticket, has_woken, times)
  claim every older: Ticket, younger: Ticket {
    if after.is_overtaken(was, older, younger) { before.is_overtaken(was, older, younger) }
  }
}

// A change to one job can wake no other, so it's enough to try that one.
proof fn waking_one_is_enough(
  was: Shop,
  partway: Shop,
  after: Shop,
  ticket: Ticket,
  has_woken: Bool,
  times: Times,
) {
  require partway.is_safe_step(was, times.now)
  require identical(partway.shelf, was.shelf), partway.jobs.differs_only_at(was.jobs, ticket)
  require after.has_tried(partway, ticket, has_woken, times), after.has_only_woken(partway, times)
  require not after.is_due(ticket)
  claim after.may_follow(was, times.now)

  waking_is_safe(was, partway, after, times)
  if was.is_settled() {
    prove after.is_settled()
    prove every other: Ticket {
      other == ticket or not after.is_overtaken(was, other, ticket)
    }

    prove after.overtakes_nobody(was)
  }
}
