// What follows from the shopping list's definition, if it's delivered or ordered.
part of shopping

// If the list and everything owed were delivered at once, only the unanswered jobs would stay
// parked. `Shop.deliver` claims that a job wakes just if its turn gives it a way.
pub proof fn delivering_the_list_is_enough(shop: Shop, list: Map<Part, Int>, stocked: Shop) {
  require shop.parked() returns _, is_shopping_list(list, shop)
  require shop.is_numbered(), identical(stocked.jobs, shop.jobs)
  require every part: Part {
    stocked.shelf.free(part)
      == shop.shelf.free(part) + shop.book.on_order(part) + (list.get(part) else 0)
  }

  claim every ticket: Ticket {
    if shop.jobs.row(ticket) is some(job) and job.status is :parked(_, _) {
      (stocked.turn(SpecMap(), job) is none) == job.is_unanswered()
    }
  }

  jobs = ways_of(shop, shop.parked())
  prove every rounds: Int {
    if is_list_after(list, shop, jobs, rounds) { is_enough(jobs, it => stocked.shelf.free(it)) }
  } by {
    next_round(shop, jobs, rounds, it => stocked.shelf.free(it))
  }

  wakes_as_listed(stocked, shop.parked(), shop.jobs.size())
}

// If just what the list says is ordered, in any number of orders, it's then empty.
pub proof fn ordering_the_list_empties_it(
  shop: Shop,
  list: Map<Part, Int>,
  ordered: Shop,
  next: Map<Part, Int>,
) {
  require shop.parked() returns _, is_shopping_list(list, shop)
  require ordered.parked() returns _, is_shopping_list(next, ordered)
  require ordered.keeps_jobs_and_parts(shop)
  require every part: Part {
    ordered.book.on_order(part) == shop.book.on_order(part) + (list.get(part) else 0)
  }

  claim next.is_empty()

  jobs = ways_of(shop, shop.parked())
  prove every rounds: Int, more: Int {
    if is_list_after(list, shop, jobs, rounds) and is_list_after(next, ordered, jobs, more) {
      every part: Part { not next.has(part) }
    }
  } by {
    adds_nothing(shop, ordered, jobs, rounds, more)
  }
}

// If `ordered` starts with the supply on which the shop's rounds ended, its own never add to that.
proof fn adds_nothing(shop: Shop, ordered: Shop, jobs: [List<Way>], rounds: Int, more: Int) {
  require rounds >= 0,
    more >= 0,
    every part: Part {
      supply = ordered.shelf.free(part) + ordered.book.on_order(part)
      supply_after(shop, jobs, rounds, part) == supply
        and supply_after(shop, jobs, rounds + 1, part) == supply
    }

  claim every part: Part {
    supply_after(ordered, jobs, more, part) == supply_after(shop, jobs, rounds, part)
  }

  decreases more

  if more == 0 { return }
  adds_nothing(shop, ordered, jobs, rounds, more - 1)
  next_round(shop, jobs, rounds, it => supply_after(shop, jobs, rounds, it))
  next_round(ordered, jobs, more - 1, it => supply_after(shop, jobs, rounds, it))
}

// If a round would add nothing, real turns go just as it does. These are the parked jobs up to the
// number `last`.
proof fn wakes_as_listed(shop: Shop, tickets: [Ticket], last: Int) {
  spec jobs = ways_of(shop, tickets)

  require shop.is_numbered(),
    shop.is_oldest_first(tickets),
    is_enough(jobs, it => shop.shelf.free(it))
  require every ticket: Ticket {
    tickets.has(ticket)
      == (shop.jobs.row(ticket) is some(job) and job.status is :parked(_, _) and job.number <= last)
  }

  claim identical(shop.ways_taken(SpecMap(), last), taken(jobs, it => shop.shelf.free(it)))
  claim every ticket in tickets {
    shop.jobs.row(ticket) is some(job)
      and (shop.turn(SpecMap(), job) is none) == job.is_unanswered()
  }

  decreases last

  if last <= 0 {
    prove tickets.is_empty()
    return
  }

  if tickets.is_empty() or shop.number_of(tickets[tickets.size - 1]) < last {
    wakes_as_listed(shop, tickets, last - 1)
    return
  }

  ticket = tickets[tickets.size - 1]
  job = shop.jobs.row(ticket) else return
  older = tickets[..tickets.size - 1]
  prove identical(jobs[..older.size], ways_of(shop, older))
  wakes_as_listed(shop, older, last - 1)
  prove shop.numbered(last) == ticket
  nearest_is_chosen(shop, job, shop.ways_taken(SpecMap(), last - 1))
}

// If a job's nearest way lacks nothing, that's the first that's met.
proof fn nearest_is_chosen(shop: Shop, job: Job, earlier: [Way]) {
  spec ways = answered_ways(job)
  spec found = nearest(ways, part => shop.shelf.free(part) - used(earlier, part))
  spec choice = job.choice(part => shop.left(SpecMap(), earlier, part))

  require job.status is :parked(_, _)
  require if found is some(at) {
    every part: Part {
      used(earlier, part) + count_in(ways[at], part) <= shop.shelf.free(part)
    }
  }

  claim if found is some(at) { identical(choice, some(ways[at])) } else { choice is none }
  claim (found is none) == job.is_unanswered()

  prove every way in ways {
    short = lack(way, part => shop.shelf.free(part) - used(earlier, part))
    short >= 0
      and (short == 0) == way.is_covered(job.replies, part => shop.left(SpecMap(), earlier, part))
  } by {
    lacks_nothing(way, part => shop.shelf.free(part) - used(earlier, part))
  }

  prove found == ways.find_where(
    way => way.is_covered(job.replies, part => shop.left(SpecMap(), earlier, part))
  )
}

proof fn lacks_nothing(way: Way, left: pure fn(Part) -> Int) {
  claim lack(way, left) >= 0
  claim (lack(way, left) == 0) == every part, count in way.parts { count <= left(part) }
}
