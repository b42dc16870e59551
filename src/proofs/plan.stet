// What a Plan stands for, in terms of parts and ways. Only proofs use this.
part of shopping

// A part's entry in a list that has a count for each slot.
spec fn entry_for(slots: Slots, counts: [Int], part: Part) -> Int {
  slot = slots.numbers.get(part) else return 0
  counts.get(slot) else 0
}

spec fn are_numbered_by(slots: Slots, jobs: [List<List<Need>>]) -> Bool {
  every ways in jobs {
    every needs in ways { slots.fits_needs(needs) }
  }
}

spec fn stand_for_ways(job: [List<Need>], ways: [Way]) -> Bool {
  job.size == ways.size and every i in 0..job.size { are_needs_of(job[i], ways[i]) }
}

spec fn stand_for_jobs(jobs: [List<List<Need>>], ways: [List<Way>]) -> Bool {
  jobs.size == ways.size and every i in 0..jobs.size { stand_for_ways(jobs[i], ways[i]) }
}

// ## Places

spec fn rosters_of(ledgers: [Ledger]) -> [List<Int>] { ledgers.map(it => it.jobs) }

spec fn stakes_of(ledgers: [Ledger], job: Int) -> [Stake] { ledgers.map(it => it.stake_of(job)) }

spec fn has_place(places: [Place], slot: Int) -> Bool {
  any place in places { place.slot == slot }
}

spec fn are_places_for(places: [Place], ways: [List<Need>]) -> Bool {
  (if ways.is_empty() { places.is_empty() }) and every way in ways {
    every need in way { has_place(places, need.slot) }
  }
}

// Whether the job is on the rosters at those places, and on no others.
spec fn is_enrolled(job: Int, places: [Place], rosters: [List<Int>]) -> Bool {
  (every place in places {
    place.slot < rosters.size and rosters[place.slot].get(place.row) == job
  })
    and every slot, roster in rosters {
      if roster.has(job) { has_place(places, slot) }
    }
}

spec fn are_enrolled(jobs: [Shopper], rosters: [List<Int>]) -> Bool {
  (every job, shopper in jobs { is_enrolled(job, shopper.places, rosters) })
    and every roster in rosters {
      every job in roster { 0 <= job < jobs.size }
    }
}

// Whether the only change is that the job has been added at those places.
spec fn has_enrolled(rosters: [List<Int>], were: [List<Int>], job: Int, places: [Place]) -> Bool {
  rosters.size == were.size
    and (every place in places {
      place.slot < were.size and place.row == were[place.slot].size
    })
    and every slot, roster in rosters {
      roster == if has_place(places, slot) { were[slot] + [job] } else { were[slot] }
    }
}

// Whether the only changes are to the job's stakes at those places.
spec fn has_only_restaked(ledgers: [Ledger], were: [Ledger], job: Int, places: [Place]) -> Bool {
  ledgers.size == were.size and every slot, it in ledgers {
    it.supply == were[slot].supply
      and identical(it.jobs, were[slot].jobs)
      and (has_place(places, slot) or identical(it, were[slot]))
      and every other: Int {
        other == job or it.stake_of(other) == were[slot].stake_of(other)
      }
  }
}

// ## The agenda

spec fn Agenda.is_due(self, job: Int) -> Bool { @due.items().has(job) }

// Whether it will come back to anything that's amiss in this ledger.
spec fn Agenda.covers(self, slot: Int, ledger: Ledger) -> Bool {
  (ledger.is_settled() or any job in ledger.jobs { @is_due(job) })
    and (not ledger.is_short() or any it in @short { it == slot })
}

spec fn Agenda.includes(self, was: Agenda) -> Bool {
  (every job: Int {
    if was.is_due(job) { @is_due(job) }
  }) and every slot in was.short { @short.has(slot) }
}

// ## Rounds

spec fn Plan.needs(self) -> [List<List<Need>>] { @jobs.map(it => it.ways) }

// Whether it's a plan for those jobs and that supply, in which no job needs a turn.
spec fn Plan.is_settled_for(
  self,
  slots: Slots,
  jobs: [List<Way>],
  supply: pure fn(Part) -> Int,
) -> Bool {
  @agenda.due.is_empty()
    and stand_for_jobs(@needs(), jobs)
    and are_numbered_by(slots, @needs())
    and @ledgers.size == slots.size()
    and every part, slot in slots.numbers { supply(part) == @ledgers[slot].supply }
}

// Its jobs take just what they would in a round that was played afresh.
proof fn is_a_round(plan: Plan, slots: Slots, jobs: [List<Way>], supply: pure fn(Part) -> Int) {
  require plan.is_settled_for(slots, jobs, supply)
  claim every part: Part {
    used(taken(jobs, supply), part)
      == if slots.numbers.get(part) is some(slot) { plan.ledgers[slot].used() } else { 0 }
  }

  begins_a_round(plan, slots, jobs, supply, jobs.size)
  prove every slot, it in plan.ledgers { it.used() == it.used_by_older(jobs.size) } by {
    prove identical(rosters_of(plan.ledgers)[slot], it.jobs)
    counts_every_job(it, jobs.size)
  }
}

proof fn begins_a_round(
  plan: Plan,
  slots: Slots,
  jobs: [List<Way>],
  supply: pure fn(Part) -> Int,
  count: Int,
) {
  require plan.is_settled_for(slots, jobs, supply), 0 <= count <= jobs.size
  claim every part: Part {
    used(taken(jobs[..count], supply), part)
      == if slots.numbers.get(part) is some(slot) {
        plan.ledgers[slot].used_by_older(count)
      } else {
        0
      }
  }

  decreases count

  if count == 0 { return }
  job = count - 1
  begins_a_round(plan, slots, jobs, supply, job)
  earlier = taken(jobs[..job], supply)
  stakes = stakes_of(plan.ledgers, job)
  left = plan.ledgers.map(it => max(it.supply - it.used_by_older(job), 0))
  prove every slot, it in plan.ledgers { stakes[slot].allows(left[slot]) } by {
    every_stake_holds(it, job)
  }

  prove identical(plan.needs()[job], plan.jobs[job].ways)
  needs = plan.jobs[job].ways
  prove is_decided(needs, stakes)
  at = nearest(jobs[job], part => supply(part) - used(earlier, part)) else return
  prove every i, way in jobs[job] {
    shortfall(needs[i], left) == lack(way, part => supply(part) - used(earlier, part))
  } by {
    lacks_alike(needs[i], way, left, slots, part => supply(part) - used(earlier, part))
  }

  decision_stands(needs, stakes, left, at)
  counts_alike(needs[at], jobs[job][at], slots)
}

proof fn lacks_alike(
  needs: [Need],
  way: Way,
  left: [Int],
  slots: Slots,
  finds: pure fn(Part) -> Int,
) {
  require are_needs_of(needs, way), slots.fits_needs(needs), left.size == slots.size()
  require every part, slot in slots.numbers { max(finds(part), 0) == left[slot] }
  claim shortfall(needs, left) == lack(way, finds)
}
