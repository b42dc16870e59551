// How parts ought to be shared out, for claims to compare the code with. Every job has a turn,
// oldest first, and wakes if what's left meets its condition. Only proofs use this.
part of shop

// Parts that arrive, on top of those that are free.
pub type Arrivals = SpecMap<Part, Count>

pub spec fn Shop.numbered(self, number: Int) -> Ticket? {
  opaque

  claim if result is some(ticket) { @jobs.row(ticket) is some(job) and job.number == number }
  claim if result is none {
    every ticket: Ticket { @jobs.row(ticket)?.number != number }
  }

  @jobs.entries()[try @jobs.entries().find_where(entry => entry.1.number == number)].0
}

// How many of a part are left once jobs have woken in these ways.
pub spec fn Shop.left(self, arrivals: Arrivals, taken: [Way], part: Part) -> Int {
  @shelf.free(part) + (arrivals.get(part) else 0) - taken.sum(way => way.parts.get(part) else 0)
}

// The ways in which the jobs up to this number wake.
pub spec fn Shop.ways_taken(self, arrivals: Arrivals, last: Int) -> [Way] {
  if last <= 0 { return [] }
  earlier = @ways_taken(arrivals, last - 1)
  ticket = @numbered(last) else return earlier
  job = @jobs.row(ticket) else return earlier
  way = job.choice(part => @left(arrivals, earlier, part)) else return earlier
  earlier + [way]
}

// The way in which this job wakes at its turn, if it does.
pub spec fn Shop.turn(self, arrivals: Arrivals, job: Job) -> Way? {
  job.choice(part => @left(arrivals, @ways_taken(arrivals, job.number - 1), part))
}

// How many jobs a delivery of one kind of part would wake.
pub spec fn Shop.would_wake(self, part: Part, quantity: Count) -> Int {
  @ways_taken(SpecMap<Part, Count>().with_entry(part, quantity), @jobs.size()).size
}

// Whether a job has woken in that way since the shop was `was`, and reserved just that way's parts.
// With no way, whether the job and its parts are as they were.
spec fn Shop.has_served(self, was: Shop, ticket: Ticket, chosen: Way?, times: Times) -> Bool {
  is_right = if chosen is some(way) {
    @jobs.row(ticket) is some(job)
      and was.jobs.row(ticket) is some(parked)
      and job.has_woken(parked, way, times)
  } else {
    identical(@jobs.row(ticket), was.jobs.row(ticket))
  }

  is_right and every part: Part {
    @shelf.count_reserved(ticket, part)
      == was.shelf.count_reserved(ticket, part) + (chosen?.parts.get(part) else 0)
  }
}

// Whether this job alone has been offered the free parts since the shop was `was`.
spec fn Shop.has_tried(self, was: Shop, ticket: Ticket, has_woken: Bool, times: Times) -> Bool {
  job = was.jobs.row(ticket) else return false
  chosen = job.choice(part => was.shelf.free(part))
  has_woken == (chosen is not none)
    and @has_served(was, ticket, chosen, times)
    and @jobs.differs_only_at(was.jobs, ticket)
    and @shelf.keeps_others(was.shelf, ticket)
    and every part: Part {
      @shelf.free(part) == was.shelf.free(part) - (chosen?.parts.get(part) else 0)
    }
}

// Whether all that has happened since the shop was `was` is that some jobs have woken, each in one
// of its ways that was met.
spec fn Shop.has_only_woken(self, was: Shop, times: Times) -> Bool {
  @jobs.size() == was.jobs.size()
    and identical(@book, was.book)
    and (if was.shelf.is_sound() { @shelf.is_sound() })
    and (every part: Part {
      @shelf.on_hand(part) == was.shelf.on_hand(part) and @shelf.free(part) <= was.shelf.free(part)
    })
    and every ticket: Ticket {
      @has_served(was, ticket, none, times)
        or (was.jobs.row(ticket) is some(job)
          and job.status is :parked(_, condition)
          and any way in condition.ways {
            way.is_covered(job.replies, part => was.shelf.free(part))
              and @has_served(was, ticket, way, times)
          })
    }
}

// Whether this job has given up that many of each part since the shop was `was`, and then each job
// has had its turn. That includes this one, unless it has been canceled.
spec fn Shop.has_shared_out(
  self,
  was: Shop,
  ticket: Ticket,
  count: pure fn(Part) -> Int,
  woken: [Ticket],
  times: Times,
) -> Bool {
  any freed: Shop {
    freed.jobs.differs_only_at(was.jobs, ticket)
      and (identical(freed.jobs.row(ticket), was.jobs.row(ticket))
        or freed.jobs.row(ticket)?.status is some(:canceled))
      and freed.shelf.has_put_back(was.shelf, ticket, count)
      and @has_taken_turns(freed, SpecMap(), was.jobs.size(), woken, times)
  }
}

// Whether each job up to this number has had its turn since the shop was `was`, and the rest are
// as they were. `woken` has those that woke.
spec fn Shop.has_taken_turns(
  self,
  was: Shop,
  arrivals: Arrivals,
  last: Int,
  woken: [Ticket],
  times: Times,
) -> Bool {
  opaque
  taken = was.ways_taken(arrivals, last)
  woken.size == taken.size
    and (every part: Part { @shelf.free(part) == was.left(arrivals, taken, part) })
    and every ticket: Ticket {
      if was.jobs.row(ticket) is some(job) {
        way = if job.number <= last { was.turn(arrivals, job) } else { none }
        @has_served(was, ticket, way, times) and woken.has(ticket) == (way is not none)
      }
    }
}
