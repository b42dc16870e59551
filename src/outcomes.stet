// The terms in which the shop's changes claim what they do, and what they leave alone. A method
// with a `was` compares the shop with how it was before the change. Only proofs use this.
part of shop

pub spec fn Shop.is_parked_by(self, ticket: Ticket, technician: Technician) -> Bool {
  @jobs.row(ticket)?.status is some(:parked(owner, _)) and owner == technician
}

// Whether the job's customer has sent this reply, even if it has since been used.
pub spec fn Shop.has_heard(self, ticket: Ticket, reply: Reply) -> Bool {
  @jobs.row(ticket) is some(job) and (job.replies.has(reply) or job.used_replies.has(reply))
}

// Whether the job has this reply, and could still be woken by it.
pub spec fn Shop.counts_reply(self, ticket: Ticket, reply: Reply) -> Bool {
  @jobs.row(ticket) is some(job) and job.replies.has(reply)
}

// ## What a change does to its job

// Whether the job is `earlier` and holds those parts, or has woken from it and holds one way's too.
spec fn Shop.is_or_woke_from(
  self,
  ticket: Ticket,
  earlier: Job,
  held: pure fn(Part) -> Int,
  times: Times,
) -> Bool {
  job = @jobs.row(ticket) else return false
  (identical(job, earlier)
      and every part: Part { @shelf.count_reserved(ticket, part) == held(part) })
    or (earlier.status is :parked(_, condition) and any way in condition.ways {
      job.has_woken(earlier, way, times) and every part: Part {
        @shelf.count_reserved(ticket, part) == held(part) + (way.parts.get(part) else 0)
      }
    })
}

// Whether this job has gained that reply since the shop was `was`, and may then have woken.
spec fn Shop.has_taken_reply(self, was: Shop, ticket: Ticket, reply: Reply, times: Times) -> Bool {
  earlier = was.jobs.row(ticket) else return false
  any told: Job {
    identical(told.status, earlier.status)
      and told.description == earlier.description
      and identical(told.used_replies, earlier.used_replies)
      and (every it: Reply {
        told.replies.has(it) == (it == reply or earlier.replies.has(it))
      })
      and @is_or_woke_from(ticket, told, part => was.shelf.count_reserved(ticket, part), times)
  }
}

// Whether this job has given up those parts since the shop was `was`, and is otherwise as it was.
// If it was parked, it may then have woken, and taken some of them again.
pub spec fn Shop.has_returned(self, was: Shop, ticket: Ticket, parts: Parts, times: Times) -> Bool {
  earlier = was.jobs.row(ticket) else return false
  @is_or_woke_from(
    ticket,
    earlier,
    part => was.shelf.count_reserved(ticket, part) - (parts.get(part) else 0),
    times,
  )
}

// Whether those parts have left that job and the shop. Every job, order and other part is as it
// was.
pub spec fn Shop.has_scrapped(self, was: Shop, ticket: Ticket, parts: Parts) -> Bool {
  identical(@jobs, was.jobs)
    and identical(@book, was.book)
    and @shelf.has_written_off(was.shelf, ticket, part => parts.get(part) else 0)
}

// ## What a change leaves alone

// Whether every job but this one, if any, is as it was, or has woken in one of its ways.
spec fn Shop.has_only_woken_others(self, was: Shop, ticket: Ticket?, times: Times) -> Bool {
  every other: Ticket {
    other == ticket
      or @has_served(was, other, none, times)
      or (was.jobs.row(other)?.status is some(:parked(_, condition))
        and any way in condition.ways { @has_served(was, other, way, times) })
  }
}

spec fn Shop.has_same_replies(self, was: Shop) -> Bool {
  every ticket: Ticket, reply: Reply { @has_heard(ticket, reply) == was.has_heard(ticket, reply) }
}

// Whether a change to this job has left the rest alone. Other jobs have at most woken, no part has
// come or gone, no order has changed, and no reply has arrived but this job's `new_reply`.
spec fn Shop.spares_the_rest(
  self,
  was: Shop,
  ticket: Ticket,
  times: Times,
  new_reply: Reply?,
) -> Bool {
  @has_only_woken_others(was, ticket, times)
    and @shelf.keeps_stock(was.shelf)
    and identical(@book, was.book)
    and every it: Ticket, reply: Reply {
      @has_heard(it, reply) == (was.has_heard(it, reply) or (it == ticket and new_reply == reply))
    }
}

pub spec fn Shop.keeps_jobs_and_parts(self, was: Shop) -> Bool {
  identical(@jobs, was.jobs)
    and identical(@shelf.reservations, was.shelf.reservations)
    and @shelf.keeps_notes(was.shelf)
    and @shelf.keeps_stock(was.shelf)
    and every part: Part { @shelf.free(part) == was.shelf.free(part) }
}
