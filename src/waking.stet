// Wakes the jobs whose conditions are met. Each change that could meet a condition does this
// itself, by `wake` if it changed one job, or by `offer` if it freed parts.
part of shop

// Whether the job is parked although it could be finished.
spec fn Shop.is_due(self, ticket: Ticket) -> Bool {
  @jobs.row(ticket) is some(job)
    and job.status is :parked(_, condition)
    and any way in condition.ways { way.is_covered(job.replies, part => @shelf.free(part)) }
}

spec fn Shop.wants_any(self, ticket: Ticket, parts: [Part]) -> Bool {
  @jobs.row(ticket) is some(job) and any part in parts { job.wants(part) }
}

// No job is left parked once it could be finished.
pub spec fn Shop.is_settled(self) -> Bool {
  every ticket: Ticket { not @is_due(ticket) }
}

// Wakes the job if it's parked and its condition is met, and returns whether it did.
fn Shop.wake(edit self, ticket: Ticket, times: Times) -> Bool {
  claim succeeds == ((old @jobs).row(ticket) is not none)
  claim if succeeds { result == (old self).is_due(ticket) and not @is_due(ticket) }
  claim every other: Ticket {
    if @is_due(other) { (old self).is_due(other) }
  }

  claim @jobs.differs_only_at(old @jobs, ticket)
  claim if (old @shelf).is_sound() { @shelf.is_sound() }

  // A job takes all the parts of the first way that's met, or nothing at all. They come from those
  // that were free, and not from another job's.
  claim if succeeds and not result { identical(self, old self) }
  claim if succeeds { @has_tried(old self, ticket, result, times) }
  claim if succeeds { @has_only_woken(old self, times) }

  var job = @job(ticket)
  parts = job.wake(part => @shelf.free(part), times) else return false
  @shelf.reserve(ticket, parts)
  @jobs.put(ticket, job)
  true
}

// The parked jobs whose conditions name any of these parts, oldest first.
fn Shop.waiting_for(self, parts: [Part]) -> List<Ticket> {
  claim succeeds and every ticket in result { @jobs.row(ticket) is not none }
  claim succeeds and if @is_numbered() { @is_oldest_first(result) }
  claim succeeds and every ticket: Ticket {
    if @wants_any(ticket, parts) { result.has(ticket) }
  }

  var waiting = Set<Ticket>()
  for done, part in parts {
    invariant every ticket: Ticket {
      if @wants_any(ticket, parts[..done]) { waiting.has(ticket) }
    }

    invariant every ticket in waiting { @jobs.row(ticket) is not none }

    waiting.extend(@jobs.all_with_key(it => it.wanted, part).keys())
  }

  waiting
    .map(ticket => (@job(ticket).number, copy ticket))
    .sorted()
    .map(((_, ticket)) => copy ticket)
}

// Offers parts that have become free to the jobs that name them, and returns those that woke. One
// pass is enough, since a job that wakes never frees anything.
fn Shop.offer(edit self, parts: [Part], times: Times) -> List<Ticket> {
  spec is_orderly = (old self).is_numbered() and every ticket: Ticket {
    if (old self).is_due(ticket) { (old self).wants_any(ticket, parts) }
  }

  claim @has_only_woken(old self, times)
  claim @shelf.keeps_notes(old @shelf)

  // If only these parts can wake a job, the outcome is as if every job had had its turn.
  claim succeeds
    and if is_orderly {
      @has_taken_turns(old self, SpecMap(), (old @jobs).size(), result, times)
    }

  // A change that frees parts and then offers them keeps all of the invariants.
  claim every was: Shop {
    if (old self).is_safe_step(was, times.now) and (old self).has_only_freed(was, parts) {
      @may_follow(was, times.now)
    }
  }

  waiting = @waiting_for(parts)
  var woken = List<Ticket>()
  for done, ticket in waiting {
    invariant @has_only_woken(old self, times)
    invariant every other: Ticket {
      if @is_due(other) { (old self).is_due(other) and not waiting[..done].has(other) }
    }

    invariant if is_orderly {
      last = if done == 0 { 0 } else { (old self).number_of(waiting[done - 1]) }
      @has_taken_turns(old self, SpecMap(), last, woken, times)
    }

    invariant if is_orderly {
      every older: Ticket, younger: Ticket {
        if (old self).number_of(older) < (old self).number_of(younger)
            and @is_overtaken(old self, older, younger) {
          waiting[done..].has(older) and not waiting[..done].has(younger)
        }
      }
    }

    invariant every other: Ticket, part: Part {
      waiting[..done].has(other)
        or @shelf.count_reserved(other, part) == (old @shelf).count_reserved(other, part)
    }

    spec before = self
    has_woken = @wake(ticket, times)
    proof trying_adds_no_overtaking(old self, before, self, ticket, has_woken, times)
    proof if is_orderly and (old @jobs).row(ticket) is some(job) {
      last = if done == 0 { 0 } else { (old self).number_of(waiting[done - 1]) }
      passes_over(old self, before, last, job.number - 1, woken, times)
      serves_next(old self, before, self, ticket, job, woken, has_woken, times)
    }

    if has_woken { woken.push(ticket) }
  }

  proof if is_orderly {
    last = if waiting.is_empty() { 0 } else { (old self).number_of(waiting[waiting.size - 1]) }
    passes_over(old self, self, last, (old @jobs).size(), woken, times)
  }

  prove if is_orderly { @overtakes_nobody(old self) }
  prove every was: Shop {
    if (old self).is_safe_step(was, times.now) and (old self).has_only_freed(was, parts) {
      @may_follow(was, times.now)
    }
  } by {
    waking_is_safe(was, old self, self, times)
    if was.is_settled() {
      due_jobs_want_the_parts(was, old self, parts)
      prove @is_settled()
    }
  }

  woken
}
