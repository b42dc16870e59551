// The shop's saved state, and how jobs are added, handed out and closed. A change edits a draft,
// which is discarded if the change fails, so a method doesn't have to undo its earlier edits.
part parking, queue, stock, waking
part invariants, outcomes, turns, proofs/turns, proofs/waking

import server/saved_state
import server/store
import ./condition { Condition, Way }
import ./job { Hold, Job, Stage, Times }
import ./names { Description, Note, OrderName, Part, Reply, Technician, Ticket }
import ./orders { OrderBook }
import ./parts { Count, Parts }
import ./rejection { Rejection }
import ./shelf { Movement, Shelf }

const max_open_jobs = 10_000
const max_kinds_of_part = 100  // A job that holds this many can't be parked again.

pub data JobIndexes {
  open: store.Index<Int>,                    // the job's number
  stage: store.Index<(Text, Int)>,           // the stage's name, and the job's number
  bench: store.Index<Technician>,            // who has taken it
  kept_for: store.Index<(Technician, Int)>,  // who it has woken for, and its number
  hold_end: store.Index<(Moment, Int)>,
  wanted: store.Index<Part>,     // each part that its condition names
  unanswered: store.Index<Int>,  // the job's number
}

pub JobIndexes is store.Indexes<Ticket, Job> {
  fn add_keys(edit self, _ticket: Ticket, job: Job) {
    claim every part: Part {
      if job.wants(part) { @wanted.has(part) }
    }

    if job.is_open() { @open.add(job.number) }
    if job.is_unanswered() { @unanswered.add(job.number) }
    @stage.add((job.stage().name, job.number))
    if job.hold() is some(hold) { @hold_end.add((hold.until, job.number)) }
    match job.status {
      :taken(hold) => @bench.add_unique(hold.technician)
      :woken(hold) => @kept_for.add((hold.technician, job.number))
      :parked(_, condition) => add_all(edit @wanted, condition.parts())
      :ready | :done | :canceled => {}
    }
  }
}

// With this loop in `add_keys` itself, a proof wouldn't know which rows `all_by` gives.
fn add_all(edit index: store.Index<Part>, parts: Set<Part>) {
  claim every part in parts { index.has(part) }

  for part in parts { index.add(part) }
}

pub type Shop {
  // A job stays here after it's closed, so that its ticket can't be used again.
  pub readonly jobs: store.Table<Ticket, Job, store.InMemory, JobIndexes> = store.Table(),
  pub readonly shelf: Shelf = Shelf(),
  pub readonly book: OrderBook = OrderBook(),
}

pub Shop is store.Tables

pub const database = saved_state.Database<Shop>.new()

pub Shop is saved_state.Stored {
  // This runs after every change, and nothing is saved if a rule is broken.
  fn rules(before: Shop, after: Shop, edit tx: saved_state.Tx) {
    keeps_jobs = after.jobs.all_changes(before.jobs, (_, _, job) => job is not none)
    tx.guard_rule("a job is never removed", keeps_jobs)

    closed_is_final = after.jobs.all_old_rows(before.jobs, job => job.is_open())
    tx.guard_rule("a closed job never changes", closed_is_final)

    reservations_add_up = after.shelf.reservations.totals_match(
      before.shelf.reservations,
      key: reservation => reservation.part,
      amount: reservation => reservation.count,
      totals: after.shelf.stock,
      totals_before: before.shelf.stock,
      total: stock => stock.reserved,
    )
    tx.guard_rule("a part's reserved count is the sum of its reservations", reservations_add_up)

    // The rules in invariants.stet are proved of every change, so they aren't tested as it runs.
    if not tx.skips_proof {
      proved require after.may_follow(before, tx.now)
    }
  }
}

pub fn Shop.new() -> Shop {
  claim result.shelf.is_sound() and result.is_settled() and result.strands_no_parts()
  claim result.uses_replies_once() and result.is_numbered() and result.has_one_job_each()
  claim result.book.is_sound()

  Shop {}
}

pub fn Shop.job(self, ticket: Ticket) -> Job { @jobs.get(ticket) else fail Rejection.no_such_job }

pub fn Shop.add(edit self, ticket: Ticket, description: Description, now: Moment) {
  claim if succeeds { @may_follow(old self, now) }

  if @jobs.get(ticket) is some(job) {
    if job.description != description { fail Rejection.conflict }
    fail Rejection.duplicate
  }

  if @jobs.all_by(it => it.open).count() >= max_open_jobs { fail Rejection.too_many_jobs }
  @jobs.insert(ticket, Job(@jobs.size() + 1, description, now))
}

// ## Handing out jobs

pub fn Shop.give(edit self, ticket: Ticket, technician: Technician, times: Times) {
  claim if succeeds { @may_follow(old self, times.now) }
  claim if succeeds { @is_on_bench(ticket, technician) }

  // The job that `next_for` picks is never refused.
  claim if (old self).has_one_job_each() and (old self).next_for(technician, times.now) == ticket {
    succeeds
  }

  var job = @job(ticket)
  job.give_to(technician, times)
  if @bench_of(technician) is some(current) and current != ticket { fail Rejection.hands_full }
  @jobs.put(ticket, job)
}

pub fn Shop.release(edit self, ticket: Ticket, technician: Technician, now: Moment) {
  claim if succeeds { @may_follow(old self, now) }
  claim succeeds == (old self).is_on_bench(ticket, technician)

  var job = @job(ticket)
  job.release(technician, now)
  @jobs.put(ticket, job)
}

// ## Closing jobs

pub fn Shop.complete(edit self, ticket: Ticket, technician: Technician, now: Moment) {
  claim if succeeds { @may_follow(old self, now) }
  claim succeeds == (old self).is_on_bench(ticket, technician)

  // Just this job's parts leave the shop, and all of them do.
  claim if succeeds and (old @shelf).is_sound() {
    @shelf.keeps_others(old @shelf, ticket) and every part: Part {
      @shelf.count_reserved(ticket, part) == 0
        and @shelf.on_hand(part)
          == (old @shelf).on_hand(part) - (old @shelf).count_reserved(ticket, part)
    }
  }

  var job = @job(ticket)
  job.complete(technician, now)
  @jobs.put(ticket, job)
  @shelf.use_up(ticket)
}

// Returns the jobs that its parts have woken.
pub fn Shop.cancel(edit self, ticket: Ticket, sender: Technician?, times: Times) -> List<Ticket> {
  claim if succeeds { @may_follow(old self, times.now) }
  claim if succeeds { @spares_the_rest(old self, ticket, times, new_reply: none) }
  claim never fails :duplicate | :conflict

  // It's refused for just these reasons.
  claim match (old @jobs).row(ticket)?.status {
    none => fails :no_such_job
    some(:done | :canceled) => fails :closed
    some(:taken(hold)) if times.now < hold.until and sender != hold.technician => {
      holds_parts = any part: Part { (old @shelf).count_reserved(ticket, part) > 0 }
      if holds_parts { fails :held } else { succeeds }
    }
    some(_) => succeeds
  }

  claim if succeeds {
    (old @jobs).row(ticket) is some(earlier)
      and @jobs.row(ticket) is some(job)
      and job.status is :canceled
      and job.description == earlier.description
      and identical(job.replies, earlier.replies)
  }

  // The job gives up all its parts, and they're shared out oldest first.
  claim if succeeds and (old @shelf).is_sound() {
    every part: Part { @shelf.count_reserved(ticket, part) == 0 }
  }

  claim if succeeds and (old self).is_numbered() and (old self).is_settled() {
    @has_shared_out(
      old self,
      ticket,
      part => (old @shelf).count_reserved(ticket, part) - @shelf.count_reserved(ticket, part),
      result,
      times,
    )
  }

  var job = @job(ticket)

  // Only its technician knows which of its parts have been fitted.
  if job.is_leased_to_another(sender, times.now) and @shelf.has_parts_for(ticket) {
    fail Rejection.held
  }

  job.cancel(times.now)
  @jobs.put(ticket, job)
  parts = @shelf.put_back_all(ticket)
  prove @is_safe_step(old self, times.now), @has_only_freed(old self, parts)
  proof if (old self).is_settled() { due_jobs_want_the_parts(old self, self, parts) }
  spec freed = self
  woken = @offer(parts, times)

  // Only parked jobs wake, so the offer leaves this one canceled.
  prove identical(@jobs.row(ticket), freed.jobs.row(ticket))
  woken
}
