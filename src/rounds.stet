// What the shopping list ought to be, for claims to compare the code with. Only proofs use this.
part of shopping

spec fn answered(ways: [Way], replies: Set<Reply>) -> [Way] {
  ways.filter(way => every reply in way.replies { replies.has(reply) })
}

spec fn answered_ways(job: Job?) -> [Way] {
  if job is some(it) and it.status is :parked(_, condition) {
    answered(condition.ways, it.replies)
  } else {
    []
  }
}

// The answered ways of each of these jobs.
spec fn ways_of(shop: Shop, tickets: [Ticket]) -> [List<Way>] {
  tickets.map(ticket => answered_ways(shop.jobs.row(ticket)))
}

// How many units a way lacks. `left` is negative if older jobs lacked some. Those are bought for
// them, which leaves none for this one.
spec fn lack(way: Way, left: pure fn(Part) -> Int) -> Int {
  way.parts.entry_list().sum(item => max(item.value - max(left(item.key), 0), 0))
}

// The first of the ways that lack the fewest units.
spec fn nearest(ways: [Way], left: pure fn(Part) -> Int) -> Int? {
  claim (result is none) == ways.is_empty()
  claim if result is some(at) {
    0 <= at < ways.size
      and (every i in 0..at { lack(ways[at], left) < lack(ways[i], left) })
      and every i in at..ways.size { lack(ways[at], left) <= lack(ways[i], left) }
  }

  if ways.is_empty() { return none }
  last = ways.size - 1
  at = nearest(ways[..last], left) else return last
  if lack(ways[last], left) < lack(ways[at], left) { last } else { at }
}

// The ways that these jobs take in one round.
spec fn taken(jobs: [List<Way>], supply: pure fn(Part) -> Int) -> [Way] {
  ways = jobs.last() else return []
  earlier = taken(jobs[..jobs.size - 1], supply)
  at = nearest(ways, part => supply(part) - used(earlier, part)) else return earlier
  earlier + [ways[at]]
}

// How many of a part are free, owed or on the list, after rounds in which those ways were taken.
spec fn topped_up(shop: Shop, rounds: [List<Way>], part: Part) -> Int {
  claim result >= shop.shelf.free(part) + shop.book.on_order(part)

  last = rounds.last() else return shop.shelf.free(part) + shop.book.on_order(part)
  max(topped_up(shop, rounds[..rounds.size - 1], part), used(last, part))
}

// The ways that are taken in each of the first rounds.
spec fn first_rounds(shop: Shop, jobs: [List<Way>], count: Int) -> [List<Way>] {
  if count <= 0 { return [] }
  earlier = first_rounds(shop, jobs, count - 1)
  earlier + [taken(jobs, part => topped_up(shop, earlier, part))]
}

spec fn supply_after(shop: Shop, jobs: [List<Way>], rounds: Int, part: Part) -> Int {
  topped_up(shop, first_rounds(shop, jobs, rounds), part)
}

// Whether a round would add nothing.
spec fn is_enough(jobs: [List<Way>], supply: pure fn(Part) -> Int) -> Bool {
  every part: Part { used(taken(jobs, supply), part) <= supply(part) }
}

// Whether it's the list after that many rounds, and the next would add nothing.
spec fn is_list_after(list: Map<Part, Int>, shop: Shop, jobs: [List<Way>], rounds: Int) -> Bool {
  rounds >= 0 and every part: Part {
    supply = supply_after(shop, jobs, rounds, part)
    quantity = supply - shop.shelf.free(part) - shop.book.on_order(part)
    (list.get(part) else 0) == quantity
      and list.has(part) == (quantity > 0)
      and supply_after(shop, jobs, rounds + 1, part) == supply
  }
}

spec fn is_shopping_list(list: Map<Part, Int>, shop: Shop) -> Bool {
  any rounds: Int {
    is_list_after(list, shop, ways_of(shop, shop.parked()), rounds)
  }
}
