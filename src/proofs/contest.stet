// What a Contest stands for, in terms of parts and ways. Only proofs use this.
part of advice

// A job, with just those of its ways that lack nothing but the part that's bought.
spec data Entrant { number: Int, ways: List<Way> }

// A trial purchase: one part that might be bought, and the shelf that it would be added to.
spec data Trial { shelf: Shelf, bought: Part }

spec fn Trial.left(self, quantity: Int, taken: [Way], part: Part) -> Int {
  @shelf.free(part) + (if part == @bought { quantity } else { 0 }) - used(taken, part)
}

spec fn Trial.fits(self, quantity: Int, taken: [Way], way: Way) -> Bool {
  every part, count in way.parts { count <= @left(quantity, taken, part) }
}

// The ways in which these entrants wake, if that many are bought.
spec fn Trial.taken(self, quantity: Int, entrants: [Entrant]) -> [Way] {
  claim result.size <= entrants.size

  if entrants.is_empty() { return [] }
  earlier = @taken(quantity, entrants[..entrants.size - 1])
  ways = entrants[entrants.size - 1].ways
  at = ways.find_where(way => @fits(quantity, earlier, way)) else return earlier
  earlier + [ways[at]]
}

spec fn with_way(entrants: [Entrant], number: Int, way: Way) -> [Entrant] {
  last = entrants.size - 1
  if last < 0 or entrants[last].number != number {
    return entrants + [Entrant { number, ways: [way] }]
  }

  entrants[..last] + [Entrant { number, ways: entrants[last].ways + [way] }]
}

spec fn Contender.stands_for(self, entrant: Entrant, trial: Trial, slots: Slots) -> Bool {
  @number == entrant.number
    and @least > trial.shelf.free(trial.bought)
    and @sieve.ways.size == entrant.ways.size
    and every i in 0..@sieve.ways.size {
      are_needs_of(@sieve.ways[i], entrant.ways[i])
        and slots.fits_needs(@sieve.ways[i])
        and @least <= count_in(entrant.ways[i], trial.bought)
    }
}

spec fn Contest.taken(self, quantity: Int) -> [Way] { @trial.taken(quantity, @entrants) }

spec fn Contest.wakes(self, quantity: Int) -> Int { @taken(quantity).size }

spec fn Contest.shows_left(self, free: [Int], quantity: Int, taken: [Way]) -> Bool {
  free.size == @free.size
    and every part, slot in @slots.numbers { free[slot] == @trial.left(quantity, taken, part) }
}

proof fn fits_alike(contest: Contest, at: Int, free: [Int], quantity: Int, taken: [Way]) {
  require 0 <= at < contest.contenders.size, contest.shows_left(free, quantity, taken)

  spec contender = contest.contenders[at]
  spec ways = contest.entrants[at].ways
  claim every i in 0..ways.size {
    contest.trial.fits(quantity, taken, ways[i])
      == every need in contender.sieve.ways[i] { need.count <= free[need.slot] }
  }

  claim if contender.least > free[0] {
    every way in ways { not contest.trial.fits(quantity, taken, way) }
  }
}
