// The shop's saved state. A change edits a draft, which is discarded if the change fails, so a
// method doesn't have to undo its earlier edits.
import server/saved_state
import server/store
import ./job { Job, Stage, Times }
import ./names { Description, Note, Technician, Ticket }
import ./parts { Parts }
import ./rejection { Rejection }
import ./shelf { Shelf }

const max_open_jobs = 10_000

pub data JobIndexes {
  open: store.Index<Int>,           // the job's number
  stage: store.Index<(Text, Int)>,  // the stage's name, and the job's number
  bench: store.Index<Technician>,   // who has taken it
  hold_end: store.Index<(Moment, Int)>,
}

pub JobIndexes is store.Indexes<Ticket, Job> {
  fn add_keys(edit self, _ticket: Ticket, job: Job) {
    if job.is_open() { @open.add(job.number) }
    @stage.add((job.stage().name, job.number))
    if job.status is :taken(hold) { @bench.add_unique(hold.technician) }
    if job.hold() is some(hold) { @hold_end.add((hold.until, job.number)) }
  }
}

pub type Shop {
  // A job stays here after it's closed, so that its ticket can't be used again.
  pub readonly jobs: store.Table<Ticket, Job, store.InMemory, JobIndexes> = store.Table(),
  pub readonly shelf: Shelf = Shelf(),
}

pub Shop is store.Tables

pub const database = saved_state.Database<Shop>.new()

pub Shop is saved_state.Stored {
  // This runs after every change, and nothing is saved if a rule is broken.
  fn rules(before: Shop, after: Shop, edit tx: saved_state.Tx) {
    keeps_jobs = after.jobs.all_changes(before.jobs, (_, _, job) => job is not none)
    tx.guard_rule("a job is never removed", keeps_jobs)

    closed_is_final = after.jobs.all_old_rows(before.jobs, job => job.is_open())
    tx.guard_rule("a closed job never changes", closed_is_final)
  }
}

pub fn Shop.new() -> Shop { Shop {} }

pub fn Shop.job(self, ticket: Ticket) -> Job { @jobs.get(ticket) else fail Rejection.no_such_job }

pub fn Shop.add(edit self, ticket: Ticket, description: Description, now: Moment) {
  if @jobs.has(ticket) { fail Rejection.duplicate }
  if @jobs.all_by(it => it.open).count() >= max_open_jobs { fail Rejection.too_many_jobs }
  @jobs.insert(ticket, Job(@jobs.size() + 1, description, now))
}

// ## Handing out jobs

fn Shop.bench_of(self, technician: Technician) -> Ticket? {
  @jobs.all_with_key(it => it.bench, technician).keys().first()
}

// The job that a technician should work on. Their own comes first, then work that someone else
// began and has left too long, and then the oldest that nobody has.
pub fn Shop.next_for(self, technician: Technician, now: Moment) -> Ticket? {
  @bench_of(technician)
    else @jobs.all_by(it => it.hold_end).through(now).limit(1).keys().first()
    else @jobs.all_by(it => it.stage).under(Stage.ready.name).limit(1).keys().first()
}

pub fn Shop.give(edit self, ticket: Ticket, technician: Technician, times: Times) {
  var job = @job(ticket)
  job.give_to(technician, times)
  if @bench_of(technician) is some(current) and current != ticket { fail Rejection.hands_full }
  @jobs.put(ticket, job)
}

pub fn Shop.release(edit self, ticket: Ticket, technician: Technician, now: Moment) {
  var job = @job(ticket)
  job.release(technician, now)
  @jobs.put(ticket, job)
}

// ## Parts

pub fn Shop.deliver(edit self, note: Note, parts: Parts, now: Moment) {
  @shelf.deliver(note, parts, now)
}

pub fn Shop.withdraw(edit self, note: Note, parts: Parts, now: Moment) {
  @shelf.withdraw(note, parts, now)
}

// ## Closing jobs

pub fn Shop.complete(edit self, ticket: Ticket, technician: Technician, now: Moment) {
  var job = @job(ticket)
  job.complete(technician, now)
  @jobs.put(ticket, job)
}

pub fn Shop.cancel(edit self, ticket: Ticket, now: Moment) {
  var job = @job(ticket)
  job.cancel(now)
  @jobs.put(ticket, job)
}
