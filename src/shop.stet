// The shop's saved state. A change edits a draft, which is discarded if the change fails, so a
// method doesn't have to undo its earlier edits.
part invariants, queue, turns, proofs/turns, proofs/waking

import server/saved_state
import server/store
import ./condition { Condition, Way }
import ./job { Hold, Job, Stage, Times }
import ./names { Description, Note, OrderName, Part, Reply, Technician, Ticket }
import ./orders { OrderBook }
import ./parts { Count, Parts }
import ./rejection { Rejection }
import ./shelf { Movement, Shelf }

const max_open_jobs = 10_000
const max_kinds_of_part = 100  // A job that holds this many can't be parked again.

pub data JobIndexes {
  open: store.Index<Int>,                    // the job's number
  stage: store.Index<(Text, Int)>,           // the stage's name, and the job's number
  bench: store.Index<Technician>,            // who has taken it
  kept_for: store.Index<(Technician, Int)>,  // who it has woken for, and its number
  hold_end: store.Index<(Moment, Int)>,
  wanted: store.Index<Part>,     // each part that its condition names
  unanswered: store.Index<Int>,  // the job's number
}

pub JobIndexes is store.Indexes<Ticket, Job> {
  fn add_keys(edit self, _ticket: Ticket, job: Job) {
    claim every part: Part {
      if job.wants(part) { @wanted.has(part) }
    }

    if job.is_open() { @open.add(job.number) }
    if job.is_unanswered() { @unanswered.add(job.number) }
    @stage.add((job.stage().name, job.number))
    if job.hold() is some(hold) { @hold_end.add((hold.until, job.number)) }
    match job.status {
      :taken(hold) => @bench.add_unique(hold.technician)
      :woken(hold) => @kept_for.add((hold.technician, job.number))
      :parked(_, condition) => add_all(edit @wanted, condition.parts())
      :ready | :done | :canceled => {}
    }
  }
}

// With this loop in `add_keys` itself, a proof wouldn't know which rows `all_by` gives.
fn add_all(edit index: store.Index<Part>, parts: Set<Part>) {
  claim every part in parts { index.has(part) }

  for part in parts { index.add(part) }
}

pub type Shop {
  // A job stays here after it's closed, so that its ticket can't be used again.
  pub readonly jobs: store.Table<Ticket, Job, store.InMemory, JobIndexes> = store.Table(),
  pub readonly shelf: Shelf = Shelf(),
  pub readonly book: OrderBook = OrderBook(),
}

pub Shop is store.Tables

pub const database = saved_state.Database<Shop>.new()

pub Shop is saved_state.Stored {
  // This runs after every change, and nothing is saved if a rule is broken.
  fn rules(before: Shop, after: Shop, edit tx: saved_state.Tx) {
    keeps_jobs = after.jobs.all_changes(before.jobs, (_, _, job) => job is not none)
    tx.guard_rule("a job is never removed", keeps_jobs)

    closed_is_final = after.jobs.all_old_rows(before.jobs, job => job.is_open())
    tx.guard_rule("a closed job never changes", closed_is_final)

    reservations_add_up = after.shelf.reservations.totals_match(
      before.shelf.reservations,
      key: reservation => reservation.part,
      amount: reservation => reservation.count,
      totals: after.shelf.stock,
      totals_before: before.shelf.stock,
      total: stock => stock.reserved,
    )
    tx.guard_rule("a part's reserved count is the sum of its reservations", reservations_add_up)

    // The rules in invariants.stet are proved of every change, so they aren't tested as it runs.
    if not tx.skips_proof {
      proved require after.may_follow(before, tx.now)
    }
  }
}

pub fn Shop.new() -> Shop {
  claim result.shelf.is_sound() and result.is_settled() and result.strands_no_parts()
  claim result.uses_replies_once() and result.is_numbered() and result.has_one_job_each()
  claim result.book.is_sound()

  Shop {}
}

pub fn Shop.job(self, ticket: Ticket) -> Job { @jobs.get(ticket) else fail Rejection.no_such_job }

pub fn Shop.add(edit self, ticket: Ticket, description: Description, now: Moment) {
  claim if succeeds { @may_follow(old self, now) }

  if @jobs.get(ticket) is some(job) {
    if job.description != description { fail Rejection.conflict }
    fail Rejection.duplicate
  }

  if @jobs.all_by(it => it.open).count() >= max_open_jobs { fail Rejection.too_many_jobs }
  @jobs.insert(ticket, Job(@jobs.size() + 1, description, now))
}

// ## Handing out jobs

pub fn Shop.give(edit self, ticket: Ticket, technician: Technician, times: Times) {
  claim if succeeds { @may_follow(old self, times.now) }
  claim if succeeds { @is_on_bench(ticket, technician) }

  // The job that `next_for` picks is never refused.
  claim if (old self).has_one_job_each() and (old self).next_for(technician, times.now) == ticket {
    succeeds
  }

  var job = @job(ticket)
  job.give_to(technician, times)
  if @bench_of(technician) is some(current) and current != ticket { fail Rejection.hands_full }
  @jobs.put(ticket, job)
}

pub fn Shop.release(edit self, ticket: Ticket, technician: Technician, now: Moment) {
  claim if succeeds { @may_follow(old self, now) }
  claim succeeds == (old self).is_on_bench(ticket, technician)

  var job = @job(ticket)
  job.release(technician, now)
  @jobs.put(ticket, job)
}

// ## Parking and waking
// Each change that could meet a condition wakes the jobs itself.

pub spec fn Shop.is_parked_by(self, ticket: Ticket, technician: Technician) -> Bool {
  @jobs.row(ticket)?.status is some(:parked(owner, _)) and owner == technician
}

// Whether the job is parked although it could be finished.
spec fn Shop.is_due(self, ticket: Ticket) -> Bool {
  @jobs.row(ticket) is some(job)
    and job.status is :parked(_, condition)
    and any way in condition.ways { way.is_covered(job.replies, part => @shelf.free(part)) }
}

spec fn Shop.wants_any(self, ticket: Ticket, parts: [Part]) -> Bool {
  @jobs.row(ticket) is some(job) and any part in parts { job.wants(part) }
}

// No job is left parked once it could be finished.
pub spec fn Shop.is_settled(self) -> Bool {
  every ticket: Ticket { not @is_due(ticket) }
}

pub fn Shop.park(
  edit self,
  ticket: Ticket,
  technician: Technician,
  condition: Condition,
  times: Times,
) {
  claim if succeeds { @may_follow(old self, times.now) }
  claim if succeeds { (old @jobs).row(ticket)?.technician() == technician }
  claim if succeeds { @shelf.keeps_stock(old @shelf) }
  claim if succeeds { @has_same_replies(old self) }
  claim if succeeds { @has_only_woken_others(old self, ticket, times) }
  claim if succeeds { identical(@book, old @book) }
  claim never fails :duplicate | :conflict

  // The replies that the job already has count, however recently they came. If they and the free
  // parts meet the condition then it wakes at once, and otherwise it keeps them.
  claim if succeeds {
    (old @jobs).row(ticket) is some(earlier)
      and @jobs.row(ticket) is some(job)
      and job.description == earlier.description
      and if condition.choice(earlier.replies, part => (old @shelf).free(part)) is some(way) {
        job.status == :woken(Hold { technician, until: times.keep_ends })
          and job.has_used_up_replies(earlier, condition)
          and every part: Part {
            @shelf.count_reserved(ticket, part)
              == (old @shelf).count_reserved(ticket, part) + (way.parts.get(part) else 0)
          }
      } else {
        identical(job.status, :parked(technician, condition))
          and identical(job.replies, earlier.replies)
      }
  }

  var job = @job(ticket)
  job.park(technician, condition, times.now)
  if @shelf.reserved_for(ticket).size >= max_kinds_of_part { fail Rejection.too_many_parts }
  @jobs.put(ticket, job)

  // What it's waiting for may be here already.
  spec partway = self
  _has_woken = @wake(ticket, times)
  proof waking_one_is_enough(old self, partway, self, ticket, _has_woken, times)
}

// Wakes the job if it's parked and its condition is met, and returns whether it did.
fn Shop.wake(edit self, ticket: Ticket, times: Times) -> Bool {
  claim succeeds == ((old @jobs).row(ticket) is not none)
  claim if succeeds { result == (old self).is_due(ticket) and not @is_due(ticket) }
  claim every other: Ticket {
    if @is_due(other) { (old self).is_due(other) }
  }

  claim @jobs.differs_only_at(old @jobs, ticket)
  claim if (old @shelf).is_sound() { @shelf.is_sound() }

  // A job takes all the parts of one way of meeting its condition, or nothing at all.
  claim if succeeds and not result { identical(self, old self) }
  claim if succeeds
      and result
      and (old @jobs).row(ticket) is some(job)
      and job.status is :parked(_, condition) {
    any way in condition.ways {
      way.is_covered(job.replies, part => (old @shelf).free(part)) and every part: Part {
        @shelf.count_reserved(ticket, part)
          == (old @shelf).count_reserved(ticket, part) + (way.parts.get(part) else 0)
      }
    }
  }

  // That's the first way that's met. Its parts come from those that were free, and not from another
  // job's.
  claim if succeeds { @has_tried(old self, ticket, result, times) }
  claim if succeeds { @has_only_woken(old self, times) }

  var job = @job(ticket)
  parts = job.wake(part => @shelf.free(part), times) else return false
  @shelf.reserve(ticket, parts)
  @jobs.put(ticket, job)
  true
}

// The parked jobs whose conditions name any of these parts, oldest first.
fn Shop.waiting_for(self, parts: [Part]) -> List<Ticket> {
  claim if succeeds {
    every ticket: Ticket {
      if @wants_any(ticket, parts) { result.has(ticket) }
    }
  }

  claim if succeeds and @is_numbered() { @is_oldest_first(result) }
  claim succeeds and every ticket in result { @jobs.row(ticket) is not none }

  var waiting = Set<Ticket>()
  for done, part in parts {
    invariant every ticket: Ticket {
      if @wants_any(ticket, parts[..done]) { waiting.has(ticket) }
    }

    invariant every ticket in waiting { @jobs.row(ticket) is not none }

    waiting.extend(@jobs.all_with_key(it => it.wanted, part).keys())
  }

  waiting
    .map(ticket => (@job(ticket).number, copy ticket))
    .sorted()
    .map(((_, ticket)) => copy ticket)
}

// Offers parts that have become free to the jobs that name them, and returns those that woke. One
// pass is enough, since a job that wakes never frees anything.
fn Shop.offer(edit self, parts: [Part], times: Times) -> List<Ticket> {
  spec is_orderly = (old self).is_numbered() and every ticket: Ticket {
    if (old self).is_due(ticket) { (old self).wants_any(ticket, parts) }
  }

  // If only these parts can wake a job, the outcome is as if every job had had its turn.
  claim if succeeds and is_orderly {
    @has_taken_turns(old self, SpecMap(), (old @jobs).size(), result, times)
  }

  claim if succeeds { @has_only_woken(old self, times) }
  claim @shelf.keeps_notes(old @shelf)
  claim succeeds

  // A change that frees parts and then offers them keeps all of the invariants.
  claim if succeeds {
    every was: Shop {
      if (old self).is_safe_step(was, times.now) and (old self).has_only_freed(was, parts) {
        @may_follow(was, times.now)
      }
    }
  }

  waiting = @waiting_for(parts)
  var woken = List<Ticket>()
  for done, ticket in waiting {
    invariant @has_only_woken(old self, times)
    invariant every other: Ticket {
      if @is_due(other) { (old self).is_due(other) and not waiting[..done].has(other) }
    }

    invariant if is_orderly {
      last = if done == 0 { 0 } else { (old self).number_of(waiting[done - 1]) }
      @has_taken_turns(old self, SpecMap(), last, woken, times)
    }

    invariant if is_orderly {
      every older: Ticket, younger: Ticket {
        if (old self).number_of(older) < (old self).number_of(younger)
            and @is_overtaken(old self, older, younger) {
          waiting[done..].has(older) and not waiting[..done].has(younger)
        }
      }
    }

    invariant every other: Ticket, part: Part {
      waiting[..done].has(other)
        or @shelf.count_reserved(other, part) == (old @shelf).count_reserved(other, part)
    }

    spec before = self
    has_woken = @wake(ticket, times)
    proof trying_adds_no_overtaking(old self, before, self, ticket, has_woken, times)
    proof if is_orderly and (old @jobs).row(ticket) is some(job) {
      last = if done == 0 { 0 } else { (old self).number_of(waiting[done - 1]) }
      passes_over(old self, before, last, job.number - 1, woken, times)
      serves_next(old self, before, self, ticket, job, woken, has_woken, times)
    }

    if has_woken { woken.push(ticket) }
  }

  proof if is_orderly {
    last = if waiting.is_empty() { 0 } else { (old self).number_of(waiting[waiting.size - 1]) }
    passes_over(old self, self, last, (old @jobs).size(), woken, times)
  }

  prove if is_orderly { @overtakes_nobody(old self) }
  prove every was: Shop {
    if (old self).is_safe_step(was, times.now) and (old self).has_only_freed(was, parts) {
      @may_follow(was, times.now)
    }
  } by {
    waking_is_safe(was, old self, self, times)
    if was.is_settled() {
      due_jobs_want_the_parts(was, old self, parts)
      prove @is_settled()
    }
  }

  woken
}

// Whether the job's customer has sent this reply, even if it has since been used.
pub spec fn Shop.has_heard(self, ticket: Ticket, reply: Reply) -> Bool {
  @jobs.row(ticket) is some(job) and (job.replies.has(reply) or job.used_replies.has(reply))
}

// Whether the job has this reply, and could still be woken by it.
pub spec fn Shop.counts_reply(self, ticket: Ticket, reply: Reply) -> Bool {
  @jobs.row(ticket) is some(job) and job.replies.has(reply)
}

spec fn Shop.has_same_replies(self, was: Shop) -> Bool {
  every ticket: Ticket, reply: Reply { @has_heard(ticket, reply) == was.has_heard(ticket, reply) }
}

pub fn Shop.record_reply(edit self, ticket: Ticket, reply: Reply, times: Times) -> List<Ticket> {
  // A new reply to an open job is accepted whatever the job's status, up to the limit.
  claim succeeds
    == ((old @jobs).row(ticket) is some(job)
      and job.status is not (:done | :canceled)
      and not job.replies.has(reply)
      and not job.used_replies.has(reply)
      and job.replies.size + job.used_replies.size < 100)

  claim if succeeds {
    @jobs.row(ticket) is some(job)
      and (job.replies.has(reply) or (job.status is :woken(_) and job.used_replies.has(reply)))
  }

  claim if succeeds { @may_follow(old self, times.now) }
  claim if succeeds { @has_taken_reply(old self, ticket, reply, times) }
  claim if succeeds { @has_only_woken_others(old self, ticket, times) }
  claim if succeeds { identical(@book, old @book) }
  claim if succeeds { @shelf.keeps_stock(old @shelf) }
  claim (fails :duplicate)
    == ((old @jobs).row(ticket) is some(job)
      and job.is_open()
      and (old self).has_heard(ticket, reply))
  claim never fails :conflict

  var job = @job(ticket)
  job.record_reply(reply)
  @jobs.put(ticket, job)

  spec partway = self
  prove @is_safe_step(old self, times.now)
  has_woken = @wake(ticket, times)
  proof waking_one_is_enough(old self, partway, self, ticket, has_woken, times)
  if has_woken { [ticket] } else { [] }
}

// If the parts came against an order, they're also taken off what that's owed.
pub fn Shop.deliver(
  edit self,
  note: Note,
  order: OrderName?,
  parts: Parts,
  times: Times,
) -> List<Ticket> {
  claim if succeeds { @may_follow(old self, times.now) }
  claim if succeeds { @has_same_replies(old self) }
  claim if succeeds {
    @shelf.adds_note(old @shelf, note, Movement.arrival(order, parts))
  }

  claim if succeeds { @has_only_woken_others(old self, none, times) }
  claim (fails :duplicate) == (old @shelf).is_repeat(note, Movement.arrival(order, parts))
  claim (fails :conflict) == (old @shelf).is_conflict(note, Movement.arrival(order, parts))

  claim if succeeds {
    match order {
      some(name) => @book.has_taken_off(old @book, name, part => parts.get(part) else 0)
      none => identical(@book, old @book)
    }
  }

  // Just what was delivered is added, and the oldest job has the first choice of it.
  claim if succeeds {
    every part: Part {
      @shelf.on_hand(part) == (old @shelf).on_hand(part) + (parts.get(part) else 0)
    }
  }

  claim if succeeds and (old self).is_numbered() and (old self).is_settled() {
    @has_taken_turns(old self, SpecMap.of(parts), (old @jobs).size(), result, times)
  }

  // This is the number that the advice goes by.
  claim if succeeds and (old self).is_numbered() and (old self).is_settled() and parts.size == 1 {
    every part, quantity in parts { result.size == (old self).would_wake(part, quantity) }
  }

  @shelf.record_note(note, Movement.arrival(order, parts), times.now)
  @shelf.deliver(parts)
  if order is some(name) { @book.take_off(name, parts) }

  spec stocked = self
  prove @is_safe_step(old self, times.now), @has_only_freed(old self, parts.keys())
  woken = @offer(parts.keys(), times)
  proof if (old self).is_numbered() and (old self).is_settled() {
    due_jobs_want_the_parts(old self, stocked, parts.keys())
    shares_out_arrivals(old self, stocked, self, SpecMap.of(parts), woken, times)
    if parts.size == 1 {
      only = parts.entry_list()[0]
      same_turns(
        old self,
        stocked,
        SpecMap<Part, Count>().with_entry(only.key, only.value),
        (old @jobs).size(),
      )
    }
  }

  woken
}

pub fn Shop.put_back(
  edit self,
  ticket: Ticket,
  technician: Technician,
  parts: Parts,
  times: Times,
) -> List<Ticket> {
  claim if succeeds { @may_follow(old self, times.now) }

  // The technician who has a job, or who parked it, can return any of its parts. Nobody else can.
  claim succeeds
    == (((old self).is_on_bench(ticket, technician) or (old self).is_parked_by(ticket, technician))
      and every part, count in parts { count <= (old @shelf).count_reserved(ticket, part) })

  // The job gives up just those parts, and they stay in the shop.
  claim if succeeds { @has_returned(old self, ticket, parts, times) }
  claim if succeeds { @shelf.keeps_stock(old @shelf) }

  claim if succeeds { @has_same_replies(old self) }
  claim if succeeds { @has_only_woken_others(old self, ticket, times) }
  claim if succeeds { identical(@book, old @book) }
  claim never fails :duplicate | :conflict
  claim if succeeds and (old self).is_numbered() and (old self).is_settled() {
    @has_shared_out(old self, ticket, part => parts.get(part) else 0, result, times)
  }

  @job(ticket).check_taken_or_parked_by(technician)
  @shelf.put_back(ticket, parts)
  proof if (old self).is_settled() { due_jobs_want_the_parts(old self, self, parts.keys()) }
  @offer(parts.keys(), times)
}

pub fn Shop.withdraw(edit self, note: Note, parts: Parts, now: Moment) {
  claim if succeeds { @may_follow(old self, now) }
  claim if succeeds { @shelf.adds_note(old @shelf, note, :withdrawal(parts)) }
  claim (fails :duplicate) == (old @shelf).is_repeat(note, :withdrawal(parts))
  claim (fails :conflict) == (old @shelf).is_conflict(note, :withdrawal(parts))

  @shelf.record_note(note, :withdrawal(parts), now)
  @shelf.withdraw(parts)
}

// Whether those parts have left that job and the shop. Every job, order and other part is as it
// was.
pub spec fn Shop.has_scrapped(self, was: Shop, ticket: Ticket, parts: Parts) -> Bool {
  identical(@jobs, was.jobs)
    and identical(@book, was.book)
    and @shelf.has_written_off(was.shelf, ticket, part => parts.get(part) else 0)
}

pub fn Shop.scrap(
  edit self,
  note: Note,
  ticket: Ticket,
  sender: Technician?,
  parts: Parts,
  now: Moment,
) {
  claim if succeeds { @may_follow(old self, now) }
  claim if succeeds { @has_scrapped(old self, ticket, parts) }
  claim if succeeds {
    @shelf.adds_note(old @shelf, note, :write_off(ticket, parts))
  }

  claim (fails :duplicate) == (old @shelf).is_repeat(note, :write_off(ticket, parts))
  claim (fails :conflict) == (old @shelf).is_conflict(note, :write_off(ticket, parts))

  // Under a new reference, it's refused for just these reasons, in this order.
  claim if not (old @shelf).has_note(note) {
    has_enough = every part, count in parts { count <= (old @shelf).count_reserved(ticket, part) }
    match (old @jobs).row(ticket)?.status {
      none => fails :no_such_job
      some(:done | :canceled) => fails :closed
      some(_) if not has_enough => fails :short
      some(:parked(owner, _)) if sender != owner => fails :not_yours
      some(_) => succeeds
    }
  }

  @shelf.record_note(note, :write_off(ticket, parts), now)
  job = @job(ticket)
  job.check_open()
  @shelf.write_off(ticket, parts)

  // This comes last, since the protocol puts every other error first.
  if job.status is :parked(owner, _) and sender != owner { fail Rejection.not_yours }
}

// ## Orders

pub spec fn Shop.keeps_jobs_and_parts(self, was: Shop) -> Bool {
  identical(@jobs, was.jobs)
    and identical(@shelf.reservations, was.shelf.reservations)
    and @shelf.keeps_notes(was.shelf)
    and @shelf.keeps_stock(was.shelf)
    and every part: Part { @shelf.free(part) == was.shelf.free(part) }
}

pub fn Shop.order(edit self, name: OrderName, parts: Parts, now: Moment) {
  claim if succeeds { @may_follow(old self, now) }
  claim @keeps_jobs_and_parts(old self)
  claim if succeeds { @book.has_placed(old @book, name, parts) }
  claim (fails :duplicate) == (old @book).is_repeat(name, parts)
  claim (fails :conflict) == (old @book).is_conflict(name, parts)

  @book.place(name, parts, now)
  @shelf.add_missing_rows(parts)
}

pub fn Shop.give_up(edit self, name: OrderName, part: Part?) {
  claim if succeeds {
    every now: Moment { @may_follow(old self, now) }
  }

  claim @keeps_jobs_and_parts(old self)
  claim if succeeds { @book.has_given_up(old @book, name, part) }
  claim never fails :duplicate | :conflict

  @book.give_up(name, part)
}

// ## Closing jobs

pub fn Shop.complete(edit self, ticket: Ticket, technician: Technician, now: Moment) {
  claim if succeeds { @may_follow(old self, now) }
  claim succeeds == (old self).is_on_bench(ticket, technician)

  // Just this job's parts leave the shop, and all of them do.
  claim if succeeds and (old @shelf).is_sound() {
    @shelf.keeps_others(old @shelf, ticket) and every part: Part {
      @shelf.count_reserved(ticket, part) == 0
        and @shelf.on_hand(part)
          == (old @shelf).on_hand(part) - (old @shelf).count_reserved(ticket, part)
    }
  }

  var job = @job(ticket)
  job.complete(technician, now)
  @jobs.put(ticket, job)
  @shelf.use_up(ticket)
}

// Returns the jobs that its parts have woken.
pub fn Shop.cancel(edit self, ticket: Ticket, sender: Technician?, times: Times) -> List<Ticket> {
  claim if succeeds { @may_follow(old self, times.now) }

  // It's refused for just these reasons.
  claim match (old @jobs).row(ticket)?.status {
    none => fails :no_such_job
    some(:done | :canceled) => fails :closed
    some(:taken(hold)) if times.now < hold.until and sender != hold.technician => {
      holds_parts = any part: Part { (old @shelf).count_reserved(ticket, part) > 0 }
      if holds_parts { fails :held } else { succeeds }
    }
    some(_) => succeeds
  }

  claim if succeeds {
    (old @jobs).row(ticket) is some(earlier)
      and @jobs.row(ticket) is some(job)
      and job.status is :canceled
      and job.description == earlier.description
      and identical(job.replies, earlier.replies)
  }

  // The job gives up all its parts, and they stay in the shop.
  claim if succeeds and (old @shelf).is_sound() {
    every part: Part {
      @shelf.on_hand(part) == (old @shelf).on_hand(part)
        and @shelf.count_reserved(ticket, part) == 0
    }
  }

  claim if succeeds { @has_same_replies(old self) }
  claim if succeeds { @has_only_woken_others(old self, ticket, times) }
  claim if succeeds { identical(@book, old @book) }
  claim never fails :duplicate | :conflict
  claim if succeeds and (old self).is_numbered() and (old self).is_settled() {
    @has_shared_out(
      old self,
      ticket,
      part => (old @shelf).count_reserved(ticket, part) - @shelf.count_reserved(ticket, part),
      result,
      times,
    )
  }

  var job = @job(ticket)

  // Only its technician knows which of its parts have been fitted.
  if job.is_leased_to_another(sender, times.now) and @shelf.has_parts_for(ticket) {
    fail Rejection.held
  }

  job.cancel(times.now)
  @jobs.put(ticket, job)
  parts = @shelf.put_back_all(ticket)
  prove @is_safe_step(old self, times.now), @has_only_freed(old self, parts)
  proof if (old self).is_settled() { due_jobs_want_the_parts(old self, self, parts) }
  @offer(parts, times)
}
