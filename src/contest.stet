// The jobs that compete for a purchase of one part, and the quantity that wakes the most of them.
part of advice

// A job, with just those of its ways that lack nothing but the part that's bought. `least` is the
// fewest of that part that any of them takes.
data Contender { number: Int, sieve: Sieve = Sieve(), least: Int }

// The jobs that buying one part might wake, oldest first, and what's free of the parts they need.
// The part that's bought is in slot 0.
type Contest {
  slots: Slots,
  free: List<Int>,  // by slot
  contenders: List<Contender> = [],
  trial: ProofOnly<Trial>,
  entrants: ProofOnly<List<Entrant>> = proof_only([]),
}
  claim @slots.numbers.get(@trial.bought) == 0
  claim @free.size == @slots.size()
    and every part, slot in @slots.numbers { @free[slot] == @trial.shelf.free(part) }
  claim @contenders.size == @entrants.size
    and every i in 0..@contenders.size { @contenders[i].stands_for(@entrants[i], @trial, @slots) }

// `quantity` is how much of the purchase the jobs took.
data Outcome { quantity: Int, wakes: Int }

fn Contest.new(bought: Part, shelf: Shelf) -> Contest {
  claim identical(result.trial, Trial { shelf, bought }) and result.entrants.is_empty()

  var slots = Slots()
  _ = slots.number(bought)
  Contest { slots, free: [shelf.free(bought)], trial: proof_only(Trial { shelf, bought }) }
}

fn Contest.enter(edit self, number: Int, way: Way, bought: Part, shelf: Shelf) {
  proved require identical(@trial, Trial { shelf, bought }),
    count_in(way, bought) > shelf.free(bought)
  claim identical(@trial, old @trial) and identical(@entrants, with_way(old @entrants, number, way))

  needs = @slots.needs_of(way)
  for slot in @free.size..@slots.size() { @free.push(shelf.free(@slots.part(slot))) }

  prove every i in 0..@contenders.size { @contenders[i].stands_for(@entrants[i], @trial, @slots) }
  count = way.parts[bought]
  if @contenders.last()?.number != number { @contenders.push(Contender { number, least: count }) }
  edit contender = @contenders[@contenders.size - 1]
  contender.sieve.add(needs)
  contender.least = min(contender.least, count)
  @entrants = proof_only(with_way(@entrants, number, way))
}

// Whether no quantity in this range wakes more jobs, and no smaller one wakes as many.
spec fn Contest.is_unbeaten(self, best: Outcome, from: Int, through: Int) -> Bool {
  every quantity in from..through + 1 {
    @wakes(quantity) < best.wakes or (@wakes(quantity) == best.wakes and best.quantity <= quantity)
  }
}

fn Contest.best(self, limit: Count) -> Outcome? {
  claim if result is some(best) {
    1 <= best.quantity <= limit
      and best.wakes > 0
      and best.wakes == @wakes(best.quantity)
      and @is_unbeaten(best, 1, limit)
  }

  claim if result is none {
    every quantity in 1..limit + 1 { @wakes(quantity) == 0 }
  }

  var best = @play(limit)
  proof same_outcome_down_to(self, limit, best.quantity)
  if best.wakes == 0 { return none }

  // Every quantity from what the jobs took up to what was offered has the same outcome, so the next
  // to try is one less than they took. It has to cover the smallest needs of as many jobs.
  smallest_needs = @contenders.map(contender => contender.least).sorted()
  var quantity = best.quantity - 1
  while @free[0] + quantity >= smallest_needs[..best.wakes].sum() {
    // `best` is a real outcome, and none of the quantities that have been tried beats it.
    invariant 1 <= best.quantity <= limit and best.wakes > 0 and best.wakes == @wakes(best.quantity)
    invariant quantity < best.quantity and @is_unbeaten(best, quantity + 1, limit)

    outcome = @play(quantity)
    prove @free[0] + quantity >= 0
    proof same_outcome_down_to(self, quantity, outcome.quantity)
    if outcome.wakes >= best.wakes { best = outcome }
    quantity = outcome.quantity - 1
  }

  prove every smaller in 1..quantity + 1 { @wakes(smaller) < best.wakes } by {
    takes_the_smallest_needs(self, smaller, smallest_needs, best.wakes)
  }

  best
}

// Wakes the jobs as a delivery would.
fn Contest.play(self, quantity: Int) -> Outcome {
  claim result.wakes == @taken(quantity).size
  claim result.quantity == used(@taken(quantity), @trial.bought) - @free[0]

  var free = copy @free, wakes = 0
  free[0] += quantity
  for done, contender in @contenders {
    spec taken = @trial.taken(quantity, @entrants[..done])

    invariant wakes == taken.size and @shows_left(free, quantity, taken)

    spec ways = @entrants[done].ways
    proof fits_alike(self, done, free, quantity, taken)
    if contender.least > free[0] { continue }
    at = contender.sieve.first_covered(free) else continue
    prove identical(@trial.taken(quantity, @entrants[..done + 1]), taken + [ways[at]])
    needs = contender.sieve.ways[at]
    proof counts_alike(needs, ways[at], @slots)
    for paid, need in needs {
      invariant free.size == @free.size and every part, slot in @slots.numbers {
        free[slot] == @trial.left(quantity, taken, part) - count_at(needs[..paid], slot)
      }

      free[need.slot] -= need.count
    }

    wakes += 1
  }

  Outcome { quantity: quantity - free[0], wakes }
}
