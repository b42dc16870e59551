// What a Batch stands for, in terms of parts and ways. Only proofs use this.
part of shopping

// A part's entry in a list that has a count for each slot.
spec fn Slots.count(self, counts: [Int], part: Part) -> Int {
  slot = @numbers.get(part) else return 0
  counts.get(slot) else 0
}

spec fn Slots.extends(self, was: Slots) -> Bool {
  every part, slot in was.numbers { @numbers.get(part) == slot }
}

spec fn Slots.fits_needs(self, needs: [Need]) -> Bool {
  every need in needs { @numbers.get(need.part) == need.slot }
}

spec fn Slots.fits_jobs(self, jobs: [List<List<Need>>]) -> Bool {
  every ways in jobs {
    every needs in ways { @fits_needs(needs) }
  }
}

spec fn Slots.fits_demands(self, demands: Map<Part, Demand>) -> Bool {
  every part, demand in demands { @numbers.get(part) == demand.slot }
}

spec fn Slots.fits(self, batch: Batch) -> Bool {
  @fits_jobs(batch.jobs) and @fits_demands(batch.demands)
}

spec fn are_needs_of(needs: [Need], way: Way) -> Bool {
  items = way.parts.entry_list()
  needs.size == items.size and every i in 0..needs.size {
    needs[i].part == items[i].key and needs[i].count == items[i].value
  }
}

spec fn stand_for_ways(job: [List<Need>], ways: [Way]) -> Bool {
  job.size == ways.size and every i in 0..job.size { are_needs_of(job[i], ways[i]) }
}

spec fn stand_for_jobs(jobs: [List<List<Need>>], ways: [List<Way>]) -> Bool {
  jobs.size == ways.size and every i in 0..jobs.size { stand_for_ways(jobs[i], ways[i]) }
}

spec fn largest_in(demands: Map<Part, Demand>, part: Part) -> Int {
  demands.get(part)?.largest else 0
}

spec fn is_within(way: Way, demands: Map<Part, Demand>) -> Bool {
  every part: Part { count_in(way, part) <= largest_in(demands, part) }
}

spec fn have_grown(demands: Map<Part, Demand>, were: Map<Part, Demand>) -> Bool {
  every part: Part { largest_in(demands, part) >= largest_in(were, part) }
}

spec fn before_in(demands: Map<Part, Demand>, part: Part) -> Int {
  demands.get(part)?.before else 0
}

// Whether `after` is what these jobs leave of `before`.
spec fn are_outcome_of(demands: Map<Part, Demand>, jobs: [List<Way>]) -> Bool {
  every part, demand in demands {
    demand.before - demand.after == used(taken(jobs, it => before_in(demands, it)), part)
  }
}

spec fn all_ways(batches: [Batch]) -> [List<Way>] { batches.flat_map(batch => batch.ways) }

spec fn shortfall(needs: [Need], left: [Int]) -> Int {
  needs.sum(need => max(need.count - max(left.get(need.slot) else 0, 0), 0))
}

proof fn lacks_alike(needs: [Need], way: Way, left: [Int], slots: Slots) {
  require are_needs_of(needs, way), slots.fits_needs(needs), left.size == slots.parts.size
  claim shortfall(needs, left) == lack(way, part => slots.count(left, part))
}

proof fn takes_within_demands(batch: Batch) {
  claim every part: Part {
    most_taken(batch.ways, part) <= largest_in(batch.demands, part) * batch.jobs.size
  } by {
    // A batch claims that none of its ways needs more than `largest`.
    each_takes_at_most(batch.ways, part, largest_in(batch.demands, part))
  }
}

proof fn takes_only_slots(batches: [Batch], slots: Slots) {
  require every batch in batches { slots.fits(batch) }
  claim every part: Part {
    if not slots.numbers.has(part) { most_taken(all_ways(batches), part) == 0 }
  } by {
    each_takes_at_most(all_ways(batches), part, 0)
  }
}
