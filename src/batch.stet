// A few jobs that have their turns one after another. A round may change just one job's choice, so
// a batch remembers what it took, and only plays its turns again if they could go differently.
//
// `left[slot]` is how many of a part the older jobs have left, which is negative if they lacked
// some.
part of shopping

// A part that the batch names. `largest` is the most that any one way needs. `before` and `after`
// are how many were left when the batch last began its turns, and when it finished them.
data Demand { slot: u32, largest: Size = 0, before: Int = 0, after: Int = 0 }

type Batch {
  jobs: List<List<List<Need>>> = [],  // each job's answered ways
  demands: Map<Part, Demand> = Map(),
  has_played: Bool = false,
  ways: ProofOnly<List<List<Way>>> = proof_only([]),
}
  claim stand_for_jobs(@jobs, @ways)
  claim every ways in @ways {
    every way in ways { is_within(way, @demands) }
  }
  claim if @has_played { are_outcome_of(@demands, @ways) }

fn Batch.add(edit self, job: Job, edit slots: Slots) {
  proved require slots.fits(self)
  claim slots.fits(self) and slots.extends(old slots)
  claim identical(@ways, old @ways + [answered_ways(job)])

  @jobs.push(answered_needs(job, edit @demands, edit slots))
  @ways = proof_only(@ways + [answered_ways(job)])
  @has_played = false
}

fn answered_needs(
  job: Job,
  edit demands: Map<Part, Demand>,
  edit slots: Slots,
) -> List<List<Need>> {
  proved require slots.fits_demands(demands)
  claim slots.fits_demands(demands)
    and slots.extends(old slots)
    and have_grown(demands, old demands)
  claim stand_for_ways(result, answered_ways(job))
    and every needs in result { slots.fits_needs(needs) }
  claim every way in answered_ways(job) { is_within(way, demands) }

  :parked(_, condition) = job.status else panic("only a parked job is bought for")
  var ways = List<List<Need>>()
  for done, way in condition.ways {
    spec kept = answered(condition.ways[..done], job.replies)

    invariant stand_for_ways(ways, kept) and every needs in ways { slots.fits_needs(needs) }

    if way.is_answered(job.replies) { ways.push(needs_of(way, edit demands, edit slots)) }
  }

  ways
}

fn needs_of(way: Way, edit demands: Map<Part, Demand>, edit slots: Slots) -> List<Need> {
  proved require slots.fits_demands(demands)
  claim slots.fits_demands(demands)
    and slots.extends(old slots)
    and have_grown(demands, old demands)
  claim are_needs_of(result, way) and slots.fits_needs(result) and is_within(way, demands)

  var needs = List<Need>()
  for part, count in way.parts {
    invariant slots.fits_demands(demands)
      and slots.extends(old slots)
      and have_grown(demands, old demands)
    invariant slots.fits_needs(needs)
    invariant every it: Part {
      _rest.has(it) or count_in(way, it) <= largest_in(demands, it)
    }

    edit demand = demands.get_or_insert_by(part, () => Demand { slot: slots.number(part) })
    demand.largest = max(demand.largest, count)
    needs.push(Need { slot: demand.slot, count: u32(count), part: proof_only(part) })
  }

  needs
}

// Takes what the jobs take at their turns.
fn Batch.serve(edit self, edit left: List<Int>, slots: ProofOnly<Slots>) {
  spec chosen = taken(old @ways, it => slots.count(old left, it))

  proved require slots.fits(self), left.size == slots.parts.size
  claim slots.fits(self) and left.size == slots.parts.size and identical(@ways, old @ways)
  claim every part, slot in slots.numbers { left[slot] == (old left)[slot] - used(chosen, part) }

  proof takes_within_demands(self)
  if @would_repeat(left) {
    proof same_taken(@ways, it => slots.count(old left, it), it => before_in(@demands, it))
    proof takes_at_most(@ways, it => slots.count(old left, it))
    for _, demand in @demands {
      invariant left.size == slots.parts.size and every part, slot in slots.numbers {
        left[slot] == (old left)[slot] - if _rest.has(part) { 0 } else { used(chosen, part) }
      }

      left[demand.slot] -= demand.before - demand.after
    }

    return
  }

  for _, edit demand in @demands { demand.before = left[demand.slot] }
  take_turns(@jobs, edit left, @ways, slots)
  for _, edit demand in @demands { demand.after = left[demand.slot] }
  @has_played = true
  proof same_taken(@ways, it => slots.count(old left, it), it => before_in(@demands, it))
}

// The jobs can't tell a shortage from having none, or more than they could take from just that.
fn Batch.would_repeat(self, left: [Int]) -> Bool {
  @has_played and @demands.all((_, demand) => {
    most = demand.largest * @jobs.size
    left[demand.slot].clamp(0, most) == demand.before.clamp(0, most)
  })
}

// Each job takes the first of its ways that lack the fewest units.
fn take_turns(
  jobs: [List<List<Need>>],
  edit left: List<Int>,
  ways: ProofOnly<List<List<Way>>>,
  slots: ProofOnly<Slots>,
) {
  proved require stand_for_jobs(jobs, ways), slots.fits_jobs(jobs), left.size == slots.parts.size
  claim left.size == slots.parts.size and every part: Part {
    slots.count(left, part)
      == slots.count(old left, part) - used(taken(ways, it => slots.count(old left, it)), part)
  }

  for done, job in jobs {
    spec earlier = taken(ways[..done], it => slots.count(old left, it))

    invariant left.size == slots.parts.size and every part: Part {
      slots.count(left, part) == slots.count(old left, part) - used(earlier, part)
    }

    spec before = left
    proof same_nearest(
      ways[done],
      it => slots.count(before, it),
      it => slots.count(old left, it) - used(earlier, it),
    )
    prove every i in 0..job.size {
      shortfall(job[i], before) == lack(ways[done][i], it => slots.count(before, it))
    } by {
      lacks_alike(job[i], ways[done][i], before, slots)
    }

    found = job.find_min_by(needs => units_short(needs, left))
    prove found == nearest(ways[done], it => slots.count(before, it))
    at = found else continue
    prove identical(
      taken(ways[..done + 1], it => slots.count(old left, it)),
      earlier + [ways[done][at]],
    )
    pay(job[at], edit left, proof_only(ways[done][at]), slots)
  }
}

fn pay(needs: [Need], edit left: List<Int>, way: ProofOnly<Way>, slots: ProofOnly<Slots>) {
  proved require are_needs_of(needs, way), slots.fits_needs(needs), left.size == slots.parts.size
  claim left.size == slots.parts.size and every part: Part {
    slots.count(left, part) == slots.count(old left, part) - count_in(way, part)
  }

  for done, need in needs {
    invariant left.size == slots.parts.size and every part, slot in slots.numbers {
      is_paid = any i in 0..done { needs[i].part == part }
      left[slot] == (old left)[slot] - if is_paid { count_in(way, part) } else { 0 }
    }

    left[need.slot] -= need.count
  }
}

fn units_short(way: [Need], left: [Int]) -> Int {
  claim result == shortfall(way, left)

  way.sum(need => max(need.count - max(left[need.slot], 0), 0))
}
