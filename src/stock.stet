// The changes that bring parts in, free them, take them out of the shop or order them.
part of shop

// ## Free parts

// If the parts came against an order, they're also taken off what that's owed.
pub fn Shop.deliver(
  edit self,
  note: Note,
  order: OrderName?,
  parts: Parts,
  times: Times,
) -> List<Ticket> {
  claim if succeeds { @may_follow(old self, times.now) }
  claim if succeeds { @has_same_replies(old self) }
  claim if succeeds {
    @shelf.adds_note(old @shelf, note, Movement.arrival(order, parts))
  }

  claim if succeeds { @has_only_woken_others(old self, none, times) }
  claim (fails :duplicate) == (old @shelf).is_repeat(note, Movement.arrival(order, parts))
  claim (fails :conflict) == (old @shelf).is_conflict(note, Movement.arrival(order, parts))

  claim if succeeds {
    match order {
      some(name) => @book.has_taken_off(old @book, name, part => parts.get(part) else 0)
      none => identical(@book, old @book)
    }
  }

  // Just what was delivered is added, and the oldest job has the first choice of it.
  claim if succeeds {
    every part: Part {
      @shelf.on_hand(part) == (old @shelf).on_hand(part) + (parts.get(part) else 0)
    }
  }

  claim if succeeds and (old self).is_numbered() and (old self).is_settled() {
    @has_taken_turns(old self, SpecMap.of(parts), (old @jobs).size(), result, times)
  }

  // This is the number that the advice goes by.
  claim if succeeds and (old self).is_numbered() and (old self).is_settled() and parts.size == 1 {
    every part, quantity in parts { result.size == (old self).would_wake(part, quantity) }
  }

  @shelf.record_note(note, Movement.arrival(order, parts), times.now)
  @shelf.deliver(parts)
  if order is some(name) { @book.take_off(name, parts) }

  spec stocked = self
  prove @is_safe_step(old self, times.now), @has_only_freed(old self, parts.keys())
  woken = @offer(parts.keys(), times)
  proof if (old self).is_numbered() and (old self).is_settled() {
    due_jobs_want_the_parts(old self, stocked, parts.keys())
    shares_out_arrivals(old self, stocked, self, SpecMap.of(parts), woken, times)
    if parts.size == 1 {
      only = parts.entry_list()[0]
      same_turns(
        old self,
        stocked,
        SpecMap<Part, Count>().with_entry(only.key, only.value),
        (old @jobs).size(),
      )
    }
  }

  woken
}

pub fn Shop.withdraw(edit self, note: Note, parts: Parts, now: Moment) {
  claim if succeeds { @may_follow(old self, now) }
  claim if succeeds { @shelf.adds_note(old @shelf, note, :withdrawal(parts)) }
  claim (fails :duplicate) == (old @shelf).is_repeat(note, :withdrawal(parts))
  claim (fails :conflict) == (old @shelf).is_conflict(note, :withdrawal(parts))

  @shelf.record_note(note, :withdrawal(parts), now)
  @shelf.withdraw(parts)
}

// ## A job's parts

pub fn Shop.put_back(
  edit self,
  ticket: Ticket,
  technician: Technician,
  parts: Parts,
  times: Times,
) -> List<Ticket> {
  claim if succeeds { @may_follow(old self, times.now) }
  claim if succeeds { @spares_the_rest(old self, ticket, times, new_reply: none) }
  claim never fails :duplicate | :conflict

  // The technician who has a job, or who parked it, can return any of its parts. Nobody else can.
  claim succeeds
    == (((old self).is_on_bench(ticket, technician) or (old self).is_parked_by(ticket, technician))
      and every part, count in parts { count <= (old @shelf).count_reserved(ticket, part) })

  // The job gives up just those parts, and they're shared out oldest first.
  claim if succeeds { @has_returned(old self, ticket, parts, times) }
  claim if succeeds and (old self).is_numbered() and (old self).is_settled() {
    @has_shared_out(old self, ticket, part => parts.get(part) else 0, result, times)
  }

  @job(ticket).check_taken_or_parked_by(technician)
  @shelf.put_back(ticket, parts)
  proof if (old self).is_settled() { due_jobs_want_the_parts(old self, self, parts.keys()) }
  @offer(parts.keys(), times)
}

pub fn Shop.scrap(
  edit self,
  note: Note,
  ticket: Ticket,
  sender: Technician?,
  parts: Parts,
  now: Moment,
) {
  claim if succeeds { @may_follow(old self, now) }
  claim if succeeds { @has_scrapped(old self, ticket, parts) }
  claim if succeeds {
    @shelf.adds_note(old @shelf, note, :write_off(ticket, parts))
  }

  claim (fails :duplicate) == (old @shelf).is_repeat(note, :write_off(ticket, parts))
  claim (fails :conflict) == (old @shelf).is_conflict(note, :write_off(ticket, parts))

  // Under a new reference, it's refused for just these reasons, in this order.
  claim if not (old @shelf).has_note(note) {
    has_enough = every part, count in parts { count <= (old @shelf).count_reserved(ticket, part) }
    match (old @jobs).row(ticket)?.status {
      none => fails :no_such_job
      some(:done | :canceled) => fails :closed
      some(_) if not has_enough => fails :short
      some(:parked(owner, _)) if sender != owner => fails :not_yours
      some(_) => succeeds
    }
  }

  @shelf.record_note(note, :write_off(ticket, parts), now)
  job = @job(ticket)
  job.check_open()
  @shelf.write_off(ticket, parts)

  // This comes last, since the protocol puts every other error first.
  if job.status is :parked(owner, _) and sender != owner { fail Rejection.not_yours }
}

// ## Orders

pub fn Shop.order(edit self, name: OrderName, parts: Parts, now: Moment) {
  claim if succeeds { @may_follow(old self, now) }
  claim @keeps_jobs_and_parts(old self)
  claim if succeeds { @book.has_placed(old @book, name, parts) }
  claim (fails :duplicate) == (old @book).is_repeat(name, parts)
  claim (fails :conflict) == (old @book).is_conflict(name, parts)

  @book.place(name, parts, now)
  @shelf.add_missing_rows(parts)
}

pub fn Shop.give_up(edit self, name: OrderName, part: Part?) {
  claim if succeeds {
    every now: Moment { @may_follow(old self, now) }
  }

  claim @keeps_jobs_and_parts(old self)
  claim if succeeds { @book.has_given_up(old @book, name, part) }
  claim never fails :duplicate | :conflict

  @book.give_up(name, part)
}
