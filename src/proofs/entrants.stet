// Lemmas which show that a contest wakes the jobs that a delivery would.
part of advice

// The ways that lack nothing but the part that's bought.
spec fn hopeful(ways: [Way], replies: Set<Reply>, shelf: Shelf, bought: Part) -> [Way] {
  ways.filter(
    way => (every reply in way.replies { replies.has(reply) }) and lacks_only(way, shelf, bought)
  )
}

spec fn with_ways(earlier: [Entrant], number: Int, ways: [Way]) -> [Entrant] {
  if ways.is_empty() { earlier } else { earlier + [Entrant { number, ways }] }
}

spec fn with_job(earlier: [Entrant], job: Job, shelf: Shelf, bought: Part) -> [Entrant] {
  :parked(_, condition) = job.status else return earlier
  with_ways(earlier, job.number, hopeful(condition.ways, job.replies, shelf, bought))
}

// The jobs up to this number that belong in a part's contest.
spec fn entrants(shop: Shop, bought: Part, last: Int) -> [Entrant] {
  claim every entrant in result { entrant.number <= last }

  if last <= 0 { return [] }
  earlier = entrants(shop, bought, last - 1)
  ticket = shop.numbered(last) else return earlier
  job = shop.jobs.row(ticket) else return earlier
  with_job(earlier, job, shop.shelf, bought)
}

spec fn entered(found: Map<Part, Contest>, bought: Part) -> [Entrant] {
  if found.get(bought) is some(contest) { contest.entrants } else { [] }
}

spec fn are_for(found: Map<Part, Contest>, shelf: Shelf) -> Bool {
  every bought, contest in found { identical(contest.trial, Trial { shelf, bought }) }
}

spec fn has_none_parked(shop: Shop, after: Int, last: Int) -> Bool {
  every ticket: Ticket {
    if shop.jobs.row(ticket) is some(job) and after < job.number <= last {
      job.status is not :parked(_, _)
    }
  }
}

proof fn none_enter_between(shop: Shop, after: Int, last: Int) {
  require 0 <= after <= last, has_none_parked(shop, after, last)
  claim every part: Part {
    identical(entrants(shop, part, last), entrants(shop, part, after))
  }

  decreases last - after

  if after < last { none_enter_between(shop, after, last - 1) }
}

proof fn next_entrant(shop: Shop, last: Int, ticket: Ticket, job: Job) {
  require shop.is_numbered(), identical(shop.jobs.row(ticket), some(job))
  require 0 <= last < job.number, has_none_parked(shop, last, job.number - 1)
  claim every part: Part {
    identical(
      entrants(shop, part, job.number),
      with_job(entrants(shop, part, last), job, shop.shelf, part),
    )
  }

  none_enter_between(shop, last, job.number - 1)
}

proof fn contests_match_deliveries(shop: Shop, found: Map<Part, Contest>) {
  require shop.is_settled(), are_for(found, shop.shelf)
  require every part: Part {
    identical(entered(found, part), entrants(shop, part, shop.jobs.size()))
  }

  claim every part: Part, quantity: Count {
    shop.would_wake(part, quantity) == (found.get(part)?.wakes(quantity) else 0)
  } by {
    same_ways_taken(shop, part, quantity, shop.jobs.size())
  }
}

proof fn same_ways_taken(shop: Shop, bought: Part, quantity: Count, last: Int) {
  spec arrivals = SpecMap<Part, Count>().with_entry(bought, quantity)
  spec trial = Trial { shelf: shop.shelf, bought }

  require shop.is_settled()

  claim identical(
    shop.ways_taken(arrivals, last),
    trial.taken(quantity, entrants(shop, bought, last)),
  )

  if last <= 0 { return }
  same_ways_taken(shop, bought, quantity, last - 1)
  taken = shop.ways_taken(arrivals, last - 1)
  if shop.numbered(last) is some(ticket)
      and shop.jobs.row(ticket) is some(job)
      and job.status is :parked(_, condition) {
    only_hopeful_ways_are_met(shop, bought, quantity, taken, condition.ways, job.replies)
  }
}

// A way that wasn't met before the delivery, and lacks something else, isn't met after it.
proof fn only_hopeful_ways_are_met(
  shop: Shop,
  bought: Part,
  quantity: Count,
  taken: [Way],
  ways: [Way],
  replies: Set<Reply>,
) {
  spec arrivals = SpecMap<Part, Count>().with_entry(bought, quantity)
  spec trial = Trial { shelf: shop.shelf, bought }
  spec kept = hopeful(ways, replies, shop.shelf, bought)

  require every way in ways { not way.is_covered(replies, part => shop.shelf.free(part)) }

  claim match (
    ways.find_where(way => way.is_covered(replies, part => shop.left(arrivals, taken, part))),
    kept.find_where(way => trial.fits(quantity, taken, way)),
  ) {
    (some(i), some(j)) => identical(ways[i], kept[j])
    (i, j) => i is none and j is none
  }

  prove every way in ways {
    way.is_covered(replies, part => shop.left(arrivals, taken, part))
      == ((every reply in way.replies { replies.has(reply) })
        and lacks_only(way, shop.shelf, bought)
        and trial.fits(quantity, taken, way))
  }
}
