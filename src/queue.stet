// Which job a technician gets next.
part of shop

pub spec fn Shop.is_on_bench(self, ticket: Ticket, technician: Technician) -> Bool {
  @jobs.row(ticket)?.status is some(:taken(hold)) and hold.technician == technician
}

fn Shop.bench_of(self, technician: Technician) -> Ticket? {
  claim if result is some(ticket) { @is_on_bench(ticket, technician) }
  claim every ticket: Ticket {
    if @is_on_bench(ticket, technician) { result is not none }
  }

  @jobs.all_with_key(it => it.bench, technician).keys().first()
}

// A job's place in a technician's queue, where the lowest is first, or none if they can't have it.
spec fn Shop.place(
  self,
  ticket: Ticket,
  technician: Technician,
  now: Moment,
) -> (Int, Moment, Int)? {
  job = try @jobs.row(ticket)
  match job.status {
    :taken(hold) if hold.technician == technician => (1, now, 0)
    :woken(hold) if hold.technician == technician => (2, now, job.number)
    :taken(hold) | :woken(hold) if hold.until <= now => (3, hold.until, job.number)
    :ready => (4, now, job.number)
    else => none
  }
}

// The job that a technician should work on. Their own come first, then work that someone else
// began and has left too long, and then the oldest that nobody has.
pub fn Shop.next_for(self, technician: Technician, now: Moment) -> Ticket? {
  claim if result is some(chosen) { @place(chosen, technician, now) is not none }
  claim every ticket: Ticket {
    if @place(ticket, technician, now) is some(place) {
      result is some(chosen) and @place(chosen, technician, now) is some(first) and first <= place
    }
  }

  @bench_of(technician) else @first_kept_for(technician) else @first_lapsed(now) else @first_ready()
}

fn Shop.first_kept_for(self, technician: Technician) -> Ticket? {
  claim if result is some(first) {
    @jobs.row(first)?.status is some(:woken(hold)) and hold.technician == technician
  }

  claim every ticket: Ticket {
    if @jobs.row(ticket)?.status is some(:woken(hold)) and hold.technician == technician {
      result is some(first) and @number_of(first) <= @number_of(ticket)
    }
  }

  @jobs.all_by(it => it.kept_for).under(technician).limit(1).keys().first()
}

spec fn Shop.hold_of(self, ticket: Ticket) -> Hold? {
  if @jobs.row(ticket)?.status is some(:taken(hold) | :woken(hold)) { hold } else { none }
}

fn Shop.first_lapsed(self, now: Moment) -> Ticket? {
  claim if result is some(first) { @hold_of(first) is some(hold) and hold.until <= now }
  claim every ticket: Ticket {
    if @hold_of(ticket) is some(hold) and hold.until <= now {
      result is some(first)
        and @hold_of(first) is some(earliest)
        and (earliest.until, @number_of(first)) <= (hold.until, @number_of(ticket))
    }
  }

  lapsed = @jobs.all_by(it => it.hold_end).through(now).limit(1).keys()
  prove every ticket: Ticket {
    if @hold_of(ticket) is some(hold) and hold.until <= now { lapsed.size > 0 }
  }

  prove every ticket: Ticket {
    if @hold_of(ticket) is some(hold) and hold.until <= now and lapsed.size > 0 {
      @hold_of(lapsed[0]) is some(earliest) and earliest.until <= hold.until
    }
  }

  lapsed.first()
}

fn Shop.first_ready(self) -> Ticket? {
  claim if result is some(first) { @jobs.row(first)?.status is some(:ready) }
  claim every ticket: Ticket {
    if @jobs.row(ticket)?.status is some(:ready) {
      result is some(first) and @number_of(first) <= @number_of(ticket)
    }
  }

  @jobs.all_by(it => it.stage).under(Stage.ready.name).limit(1).keys().first()
}

// The earliest time at which a job can become available without any change to the shop.
pub fn Shop.first_hold_end(self) -> Moment? {
  job = try @jobs.all_by(it => it.hold_end).limit(1).values().first()
  job.hold()?.until
}
