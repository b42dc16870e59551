// Lemmas which show that `Shop.offer` gives each job its turn.
part of shop

proof fn same_choice(job: Job, one: pure fn(Part) -> Int, other: pure fn(Part) -> Int) {
  require every part: Part { one(part) == other(part) }
  claim identical(job.choice(one), job.choice(other))
}

proof fn takes_turn(shop: Shop, arrivals: Arrivals, ticket: Ticket, job: Job) {
  require shop.is_numbered(), identical(shop.jobs.row(ticket), some(job))

  spec earlier = shop.ways_taken(arrivals, job.number - 1)
  claim identical(
    shop.ways_taken(arrivals, job.number),
    if shop.turn(arrivals, job) is some(way) { earlier + [way] } else { earlier },
  )

  // No other job has its number, so that turn is this job's.
  prove shop.numbered(job.number) == ticket
}

// Jobs that weren't due to begin with don't need their turns.
proof fn passes_over(was: Shop, shop: Shop, done: Int, last: Int, woken: [Ticket], times: Times) {
  require 0 <= done <= last, shop.has_taken_turns(was, SpecMap(), done, woken, times)
  require every ticket: Ticket {
    if was.jobs.row(ticket) is some(job) and done < job.number <= last { not was.is_due(ticket) }
  }

  claim shop.has_taken_turns(was, SpecMap(), last, woken, times)

  prove every ticket: Ticket {
    if was.jobs.row(ticket) is some(job) and done < job.number <= last {
      was.turn(SpecMap(), job) is none
    }
  }
}

proof fn serves_next(
  was: Shop,
  before: Shop,
  after: Shop,
  ticket: Ticket,
  job: Job,
  woken: [Ticket],
  has_woken: Bool,
  times: Times,
) {
  require was.is_numbered(), identical(was.jobs.row(ticket), some(job))
  require before.has_taken_turns(was, SpecMap(), job.number - 1, woken, times)
  require after.has_tried(before, ticket, has_woken, times)
  claim after.has_taken_turns(
    was,
    SpecMap(),
    job.number,
    if has_woken { woken + [ticket] } else { woken },
    times,
  )

  takes_turn(was, SpecMap(), ticket, job)
  prove identical(before.jobs.row(ticket), some(job))
  same_choice(
    job,
    part => before.shelf.free(part),
    part => was.left(SpecMap(), was.ways_taken(SpecMap(), job.number - 1), part),
  )
}

// Parts that arrive are shared out as they would be if they had been free already.
proof fn same_turns(was: Shop, stocked: Shop, arrivals: Arrivals, last: Int) {
  require identical(stocked.jobs, was.jobs)
  require every part: Part {
    stocked.shelf.free(part) == was.shelf.free(part) + (arrivals.get(part) else 0)
  }

  claim identical(stocked.ways_taken(SpecMap(), last), was.ways_taken(arrivals, last))

  if last <= 0 { return }
  same_turns(was, stocked, arrivals, last - 1)
  prove stocked.numbered(last) == was.numbered(last) by {
    unfold stocked.numbered(last)
    unfold was.numbered(last)
  }

  earlier = was.ways_taken(arrivals, last - 1)
  if was.numbered(last) is some(ticket) and was.jobs.row(ticket) is some(job) {
    same_choice(
      job,
      part => stocked.left(SpecMap(), earlier, part),
      part => was.left(arrivals, earlier, part),
    )
  }
}

proof fn shares_out_arrivals(
  was: Shop,
  stocked: Shop,
  after: Shop,
  arrivals: Arrivals,
  woken: [Ticket],
  times: Times,
) {
  require identical(stocked.jobs, was.jobs),
    identical(stocked.shelf.reservations, was.shelf.reservations)
  require every part: Part {
    stocked.shelf.free(part) == was.shelf.free(part) + (arrivals.get(part) else 0)
  }

  require after.has_taken_turns(stocked, SpecMap(), was.jobs.size(), woken, times)
  claim after.has_taken_turns(was, arrivals, was.jobs.size(), woken, times)

  same_turns(was, stocked, arrivals, was.jobs.size())
  prove every job: Job {
    identical(stocked.turn(SpecMap(), job), was.turn(arrivals, job))
  } by {
    same_turns(was, stocked, arrivals, job.number - 1)
    earlier = was.ways_taken(arrivals, job.number - 1)
    same_choice(
      job,
      part => stocked.left(SpecMap(), earlier, part),
      part => was.left(arrivals, earlier, part),
    )
  }
}
