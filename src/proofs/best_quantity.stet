// Lemmas which show that `Contest.best` may skip the quantities that it does.
part of advice

// `needed` is how much of the purchase the jobs take.
proof fn same_outcome_down_to(contest: Contest, quantity: Int, needed: Int) {
  spec bought = contest.trial.bought

  require contest.free[0] + quantity >= 0
  require needed == used(contest.taken(quantity), bought) - contest.free[0]

  claim needed <= quantity
  claim if contest.wakes(quantity) > 0 { needed >= 1 } else { needed <= 0 }
  claim every smaller in needed..quantity + 1 { contest.wakes(smaller) == contest.wakes(quantity) }

  takes_what_there_is(contest, quantity, contest.entrants.size)
  prove every smaller in needed..quantity + 1 {
    contest.wakes(smaller) == contest.wakes(quantity)
  } by {
    spare_parts_change_nothing(contest.trial, contest.entrants, quantity, smaller)
  }
}

proof fn takes_what_there_is(contest: Contest, quantity: Int, count: Int) {
  spec taken = contest.trial.taken(quantity, contest.entrants[..count])

  require contest.free[0] + quantity >= 0, 0 <= count <= contest.entrants.size

  claim used(taken, contest.trial.bought) <= contest.free[0] + quantity
  claim taken.is_empty() or used(taken, contest.trial.bought) > contest.free[0]

  if count > 0 { takes_what_there_is(contest, quantity, count - 1) }
}

proof fn spare_parts_change_nothing(
  trial: Trial,
  entrants: [Entrant],
  quantity: Int,
  smaller: Int,
) {
  require smaller <= quantity,
    trial.left(smaller, trial.taken(quantity, entrants), trial.bought) >= 0
  claim identical(trial.taken(smaller, entrants), trial.taken(quantity, entrants))

  if entrants.is_empty() { return }
  spare_parts_change_nothing(trial, entrants[..entrants.size - 1], quantity, smaller)
}

// Waking some number of jobs takes at least that many of the smallest needs.
proof fn takes_the_smallest_needs(contest: Contest, quantity: Int, needs: [Int], wakes: Int) {
  require is_permutation(needs, contest.contenders.map(contender => contender.least))
  require every j in 0..needs.size {
    every i in 0..j { needs[i] <= needs[j] }
  }

  require quantity >= 0, 1 <= wakes <= needs.size
  claim if contest.wakes(quantity) >= wakes { contest.free[0] + quantity >= needs[..wakes].sum() }

  // Charge each job the largest of those needs, less a discount if its own is smaller. Only those
  // with the smallest needs have a discount.
  price = needs[wakes - 1]
  leasts = contest.contenders.map(contender => contender.least)
  takes_what_there_is(contest, quantity, contest.entrants.size)
  pays_the_price(contest, quantity, contest.entrants.size, leasts, price)

  // Sorting the needs doesn't change the total of their discounts.
  permutation_sum(needs, leasts, need => max(price - need, 0))
  prove discounts(needs[wakes..], price) == 0
  full_discounts(needs[..wakes], price)
}

spec fn discounts(needs: [Int], price: Int) -> Int { needs.sum(need => max(price - need, 0)) }

proof fn full_discounts(needs: [Int], price: Int) {
  require every need in needs { need <= price }
  claim discounts(needs, price) == needs.size * price - needs.sum()
}

proof fn pays_the_price(contest: Contest, quantity: Int, count: Int, leasts: [Int], price: Int) {
  spec taken = contest.trial.taken(quantity, contest.entrants[..count])

  require 0 <= count <= contest.entrants.size
  require leasts == contest.contenders.map(contender => contender.least)

  claim used(taken, contest.trial.bought) >= taken.size * price - discounts(leasts[..count], price)

  if count > 0 { pays_the_price(contest, quantity, count - 1, leasts, price) }
}
