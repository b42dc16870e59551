// What `Shop.rules` has proved of every change, whichever command makes it. A method with a `was`
// compares the shop with how it was before the change.
part of shop

// Only open jobs hold parts. Those of any other could never be used or put back.
spec fn Shop.strands_no_parts(self) -> Bool {
  every ticket: Ticket, part: Part {
    if @shelf.count_reserved(ticket, part) > 0 { @jobs.row(ticket) is some(job) and job.is_open() }
  }
}

// A job gains parts only as it wakes. It loses them only as it's closed, or while it stays on its
// technician's bench.
spec fn Shop.keeps_reservations(self, was: Shop) -> Bool {
  every ticket: Ticket, part: Part {
    gain = @shelf.count_reserved(ticket, part) - was.shelf.count_reserved(ticket, part)
    gain == 0 or match (was.jobs.row(ticket)?.status, @jobs.row(ticket)?.status) {
      (some(:taken(_) | :parked(_, _)), some(:woken(_))) => gain > 0
      (some(:taken(before)), some(:taken(after))) => gain < 0 and after == before
      (_, some(:done | :canceled)) => gain < 0
      else => false
    }
  }
}
