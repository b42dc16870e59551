// What a Plan stands for, in terms of parts and ways. Only proofs use this.
part of shopping

// A part's entry in a list that has a count for each slot.
spec fn Slots.count(self, counts: [Int], part: Part) -> Int {
  slot = @numbers.get(part) else return 0
  counts.get(slot) else 0
}

spec fn Slots.extends(self, was: Slots) -> Bool {
  every part, slot in was.numbers { @numbers.get(part) == slot }
}

spec fn Slots.fits_needs(self, needs: [Need]) -> Bool {
  every need in needs { @numbers.get(need.part) == need.slot }
}

spec fn Slots.fits_jobs(self, jobs: [List<List<Need>>]) -> Bool {
  every ways in jobs {
    every needs in ways { @fits_needs(needs) }
  }
}

spec fn are_needs_of(needs: [Need], way: Way) -> Bool {
  items = way.parts.entry_list()
  needs.size == items.size and every i in 0..needs.size {
    needs[i].part == items[i].key and needs[i].count == items[i].value
  }
}

spec fn stand_for_ways(job: [List<Need>], ways: [Way]) -> Bool {
  job.size == ways.size and every i in 0..job.size { are_needs_of(job[i], ways[i]) }
}

spec fn stand_for_jobs(jobs: [List<List<Need>>], ways: [List<Way>]) -> Bool {
  jobs.size == ways.size and every i in 0..jobs.size { stand_for_ways(jobs[i], ways[i]) }
}

spec fn shortfall(needs: [Need], left: [Int]) -> Int {
  needs.sum(need => max(need.count - max(left.get(need.slot) else 0, 0), 0))
}

proof fn lacks_alike(needs: [Need], way: Way, left: [Int], slots: Slots) {
  require are_needs_of(needs, way), slots.fits_needs(needs), left.size == slots.parts.size
  claim shortfall(needs, left) == lack(way, part => slots.count(left, part))
}
