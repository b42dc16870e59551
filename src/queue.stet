// The order in which jobs are served, and which one a technician gets next.
part of shop

pub spec fn Shop.number_of(self, ticket: Ticket) -> Int { @jobs.row(ticket)?.number else 0 }

pub spec fn Shop.is_oldest_first(self, tickets: [Ticket]) -> Bool {
  (every ticket in tickets { @jobs.row(ticket) is not none }) and every j in 0..tickets.size {
    every i in 0..j { @number_of(tickets[i]) < @number_of(tickets[j]) }
  }
}

// The parked jobs, oldest first.
pub fn Shop.parked(self) -> List<Ticket> {
  claim if @is_numbered() { @is_oldest_first(result) }
  claim every ticket: Ticket {
    result.has(ticket) == (@jobs.row(ticket)?.status is some(:parked(_, _)))
  }

  var tickets = @jobs.all_by(it => it.stage).under(Stage.parked.name).keys()
  prove every i in 0..tickets.size { @jobs.row(tickets[i])?.status is some(:parked(_, _)) }
  prove every ticket: Ticket {
    if @jobs.row(ticket)?.status is some(:parked(_, _)) { tickets.has(ticket) }
  }

  prove every j in 0..tickets.size {
    every i in 0..j { @number_of(tickets[i]) <= @number_of(tickets[j]) }
  }

  // There are no repeats to remove, but the store's claims don't say so.
  tickets.dedup()
  prove every j in 0..tickets.size {
    every i in 0..j { @number_of(tickets[i]) <= @number_of(tickets[j]) }
  }

  prove every j in 1..tickets.size { tickets[j - 1] != tickets[j] }
  prove if @is_numbered() {
    every j in 1..tickets.size { @number_of(tickets[j - 1]) < @number_of(tickets[j]) }
  }

  tickets
}

// ## A technician's queue

pub spec fn Shop.is_on_bench(self, ticket: Ticket, technician: Technician) -> Bool {
  @jobs.row(ticket)?.status is some(:taken(hold)) and hold.technician == technician
}

fn Shop.bench_of(self, technician: Technician) -> Ticket? {
  claim if result is some(ticket) { @is_on_bench(ticket, technician) }
  claim every ticket: Ticket {
    if @is_on_bench(ticket, technician) { result is not none }
  }

  @jobs.all_with_key(it => it.bench, technician).keys().first()
}

// A job's place in a technician's queue, where the lowest is first, or none if they can't have it.
spec fn Shop.place(
  self,
  ticket: Ticket,
  technician: Technician,
  now: Moment,
) -> (Int, Moment, Int)? {
  job = try @jobs.row(ticket)
  match job.status {
    :taken(hold) if hold.technician == technician => (1, now, 0)
    :woken(hold) if hold.technician == technician => (2, now, job.number)
    :taken(hold) | :woken(hold) if hold.until <= now => (3, hold.until, job.number)
    :ready => (4, now, job.number)
    else => none
  }
}

// The job that a technician should work on. Their own come first, then work that someone else
// began and has left too long, and then the oldest that nobody has.
pub fn Shop.next_for(self, technician: Technician, now: Moment) -> Ticket? {
  claim if result is some(chosen) { @place(chosen, technician, now) is not none }
  claim every ticket: Ticket {
    if @place(ticket, technician, now) is some(place) {
      result is some(chosen) and @place(chosen, technician, now) is some(first) and first <= place
    }
  }

  @bench_of(technician) else @first_kept_for(technician) else @first_lapsed(now) else @first_ready()
}

fn Shop.first_kept_for(self, technician: Technician) -> Ticket? {
  claim if result is some(first) {
    @jobs.row(first)?.status is some(:woken(hold)) and hold.technician == technician
  }

  claim every ticket: Ticket {
    if @jobs.row(ticket)?.status is some(:woken(hold)) and hold.technician == technician {
      result is some(first) and @number_of(first) <= @number_of(ticket)
    }
  }

  @jobs.all_by(it => it.kept_for).under(technician).limit(1).keys().first()
}

spec fn Shop.hold_of(self, ticket: Ticket) -> Hold? {
  if @jobs.row(ticket)?.status is some(:taken(hold) | :woken(hold)) { hold } else { none }
}

fn Shop.first_lapsed(self, now: Moment) -> Ticket? {
  claim if result is some(first) { @hold_of(first) is some(hold) and hold.until <= now }
  claim every ticket: Ticket {
    if @hold_of(ticket) is some(hold) and hold.until <= now {
      result is some(first)
        and @hold_of(first) is some(earliest)
        and (earliest.until, @number_of(first)) <= (hold.until, @number_of(ticket))
    }
  }

  lapsed = @jobs.all_by(it => it.hold_end).through(now).limit(1).keys()
  prove every ticket: Ticket {
    if @hold_of(ticket) is some(hold) and hold.until <= now { lapsed.size > 0 }
  }

  prove every ticket: Ticket {
    if @hold_of(ticket) is some(hold) and hold.until <= now and lapsed.size > 0 {
      @hold_of(lapsed[0]) is some(earliest) and earliest.until <= hold.until
    }
  }

  lapsed.first()
}

fn Shop.first_ready(self) -> Ticket? {
  claim if result is some(first) { @jobs.row(first)?.status is some(:ready) }
  claim every ticket: Ticket {
    if @jobs.row(ticket)?.status is some(:ready) {
      result is some(first) and @number_of(first) <= @number_of(ticket)
    }
  }

  @jobs.all_by(it => it.stage).under(Stage.ready.name).limit(1).keys().first()
}

// The earliest time at which a job can become available without any change to the shop.
pub fn Shop.first_hold_end(self) -> Moment? {
  job = try @jobs.all_by(it => it.hold_end).limit(1).values().first()
  job.hold()?.until
}
