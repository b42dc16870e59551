// What `Shop.rules` has proved of every change, whichever command makes it. A method with a `was`
// compares the shop with how it was before the change.
part of shop

spec fn Shop.may_follow(self, was: Shop, now: Moment) -> Bool {
  opaque
  @is_safe_step(was, now)
    and (if was.is_settled() { @is_settled() })
    and (if was.is_settled() and was.is_numbered() { @overtakes_nobody(was) })
}

// The rules that also hold partway through a change, before it has woken any jobs.
spec fn Shop.is_safe_step(self, was: Shop, now: Moment) -> Bool {
  opaque
  (if was.shelf.is_sound() { @shelf.is_sound() })
    and (if was.book.is_sound() { @book.is_sound() })
    and (if was.shelf.is_sound() and was.strands_no_parts() { @strands_no_parts() })
    and (if was.uses_replies_once() { @uses_replies_once() })
    and (if was.has_one_job_each() { @has_one_job_each() })
    and @keeps_reservations(was)
    and @keeps_replies(was)
    and @respects_holds(was, now)
    and (if was.is_numbered() { @is_numbered() and @keeps_ages(was) })
}

// Only open jobs hold parts. Those of any other could never be used or put back.
spec fn Shop.strands_no_parts(self) -> Bool {
  every ticket: Ticket, part: Part {
    if @shelf.count_reserved(ticket, part) > 0 { @jobs.row(ticket) is some(job) and job.is_open() }
  }
}

// A job gains parts only as it wakes. It loses them only as it's closed, or while it's on a bench
// or parked, or as they leave the shop. `commands.run` claims which commands may make it lose them.
spec fn Shop.keeps_reservations(self, was: Shop) -> Bool {
  every ticket: Ticket, part: Part {
    gain = @shelf.count_reserved(ticket, part) - was.shelf.count_reserved(ticket, part)
    gain == 0 or match (was.jobs.row(ticket)?.status, @jobs.row(ticket)?.status) {
      (some(:taken(_)), some(:woken(_))) => gain > 0
      (some(:parked(_, _)), some(:woken(_))) => true  // It may wake on some of what it returned.
      (some(:taken(before)), some(:taken(after))) => gain < 0 and after == before
      (some(:parked(_, _)), some(:parked(_, _))) =>
        gain < 0 and identical(@jobs.row(ticket), was.jobs.row(ticket))
      (some(:ready), some(:ready)) | (some(:woken(_)), some(:woken(_))) => gain < 0
        and @shelf.on_hand(part) == was.shelf.on_hand(part) + gain
        and identical(@jobs.row(ticket), was.jobs.row(ticket))
      (_, some(:done | :canceled)) => gain < 0
      else => false
    }
  }
}

// A job keeps each reply until it's used in waking that job, and then remembers that it was.
spec fn Shop.keeps_replies(self, was: Shop) -> Bool {
  every ticket: Ticket {
    if was.jobs.row(ticket) is some(earlier) {
      @jobs.row(ticket) is some(job) and every reply: Reply {
        has_just_woken = job.status is :woken(_) and earlier.status is :taken(_) | :parked(_, _)
        is_kept = job.replies.has(reply) or (has_just_woken and job.used_replies.has(reply))
        (is_kept or not earlier.replies.has(reply))
          and (job.used_replies.has(reply) or not earlier.used_replies.has(reply))
      }
    }
  }
}

// A reply that has been used up isn't there to wake its job again.
spec fn Shop.uses_replies_once(self) -> Bool {
  every ticket: Ticket, reply: Reply {
    if @jobs.row(ticket) is some(job) {
      not (job.replies.has(reply) and job.used_replies.has(reply))
    }
  }
}

// These are the only steps that a job's status takes. A parked job can only wake for the technician
// who parked it. A job that's held for someone goes to nobody else until that hold has ended, and
// one that has woken is kept for all of that time.
spec fn Shop.respects_holds(self, was: Shop, now: Moment) -> Bool {
  every ticket: Ticket {
    match (was.jobs.row(ticket)?.status, @jobs.row(ticket)?.status) {
      (none, some(:ready)) | (some(:ready), some(:taken(_))) | (some(_), some(:canceled)) => true
      (
        some(:parked(owner, _) | :taken(Hold { technician: owner, .. })),
        some(:parked(technician, _) | :woken(Hold { technician, .. })),
      ) => technician == owner
      (some(:taken(hold) | :woken(hold)), some(:taken(next))) =>
        next.technician == hold.technician or hold.until <= now
      (some(:taken(_)), some(:ready | :done)) => true
      (before, after) => identical(before, after)
    }
  }
}

// No technician has taken two jobs.
spec fn Shop.has_one_job_each(self) -> Bool {
  every first: Ticket, second: Ticket, technician: Technician {
    if @is_on_bench(first, technician) and @is_on_bench(second, technician) { first == second }
  }
}

// No two jobs have the same number, and the next number is new.
pub spec fn Shop.is_numbered(self) -> Bool {
  (every ticket: Ticket {
    if @jobs.row(ticket) is some(job) { 1 <= job.number <= @jobs.size() }
  })
    and every first: Ticket, second: Ticket {
      if @jobs.row(first) is some(one) and @jobs.row(second) is some(other) {
        one.number != other.number or first == second
      }
    }
}

// A job keeps its number, and a new one is younger than all that were there.
spec fn Shop.keeps_ages(self, was: Shop) -> Bool {
  every ticket: Ticket {
    if @jobs.row(ticket) is some(job) {
      if was.jobs.row(ticket) is some(earlier) {
        job.number == earlier.number
      } else {
        job.number > was.jobs.size()
      }
    }
  }
}

// No job is left parked that could have woken, but for the parts that a younger one has just taken.
spec fn Shop.overtakes_nobody(self, was: Shop) -> Bool {
  every older: Ticket, younger: Ticket {
    if @number_of(older) < @number_of(younger) { not @is_overtaken(was, older, younger) }
  }
}

spec fn Shop.is_overtaken(self, was: Shop, ticket: Ticket, by: Ticket) -> Bool {
  @jobs.row(ticket) is some(job)
    and job.status is :parked(_, condition)
    and any way in condition.ways {
      way.is_covered(
        job.replies,
        part => @shelf.free(part)
          + @shelf.count_reserved(by, part)
          - was.shelf.count_reserved(by, part),
      )
    }
}
