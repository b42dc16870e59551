// The shop's saved state. A change edits a draft, which is discarded if the change fails, so a
// method doesn't have to undo its earlier edits.
import server/saved_state
import server/store
import ./job { Job }
import ./names { Description, Ticket }
import ./rejection { Rejection }

pub type Shop {
  // A job stays here after it's closed, so that its ticket can't be used again.
  pub readonly jobs: store.Table<Ticket, Job> = store.Table(),
}

pub Shop is store.Tables

pub const database = saved_state.Database<Shop>.new()

pub Shop is saved_state.Stored {
  // This runs after every change, and nothing is saved if a rule is broken.
  fn rules(before: Shop, after: Shop, edit tx: saved_state.Tx) {
    keeps_jobs = after.jobs.all_changes(before.jobs, (_, _, job) => job is not none)
    tx.guard_rule("a job is never removed", keeps_jobs)
  }
}

pub fn Shop.add(edit self, ticket: Ticket, description: Description) {
  if @jobs.has(ticket) { fail Rejection.duplicate }
  @jobs.insert(ticket, Job { number: @jobs.size() + 1, description })
}
