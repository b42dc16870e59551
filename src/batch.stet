// A few jobs that have their turns one after another. A round may change just one job's choice, so
// a batch remembers what it took, and only plays its turns again if they could go differently.
//
// `left[slot]` is how many of a part the older jobs have left, which is negative if they lacked
// some.
part of shopping

// A part that the batch names. `largest` is the most that any one way needs. `before` and `after`
// are how many were left when the batch last began its turns, and when it finished them.
data Demand { slot: u32, largest: Int = 0, before: Int = 0, after: Int = 0 }

type Batch {
  jobs: List<List<List<Need>>> = [],  // each job's answered ways
  demands: Map<Part, Demand> = Map(),
  has_played: Bool = false,
}

fn Batch.add(edit self, job: Job, edit slots: Slots) {
  :parked(_, condition) = job.status else panic("only a parked job is bought for")
  var ways = List<List<Need>>()
  for way in condition.ways {
    if way.is_answered(job.replies) { ways.push(needs_of(way, edit @demands, edit slots)) }
  }

  @jobs.push(ways)
  @has_played = false
}

fn needs_of(way: Way, edit demands: Map<Part, Demand>, edit slots: Slots) -> List<Need> {
  var needs = List<Need>()
  for part, count in way.parts {
    edit demand = demands.get_or_insert_by(part, () => Demand { slot: slots.number(part) })
    demand.largest = max(demand.largest, count)
    needs.push(Need { slot: demand.slot, count: u32(count), part: proof_only(part) })
  }

  needs
}

// Takes what the jobs take at their turns.
fn Batch.serve(edit self, edit left: List<Int>) {
  if @would_repeat(left) {
    for _, demand in @demands { left[demand.slot] -= demand.before - demand.after }
    return
  }

  for _, edit demand in @demands { demand.before = left[demand.slot] }
  take_turns(@jobs, edit left)
  for _, edit demand in @demands { demand.after = left[demand.slot] }
  @has_played = true
}

// The jobs can't tell a shortage from having none, or more than they could take from just that.
fn Batch.would_repeat(self, left: [Int]) -> Bool {
  @has_played and @demands.all((_, demand) => {
    most = demand.largest * @jobs.size
    left[demand.slot].clamp(0, most) == demand.before.clamp(0, most)
  })
}

// Each job takes the first of its ways that lack the fewest units.
fn take_turns(jobs: [List<List<Need>>], edit left: List<Int>) {
  for ways in jobs {
    nearest = ways.find_min_by(way => units_short(way, left)) else continue
    for need in ways[nearest] { left[need.slot] -= need.count }
  }
}

fn units_short(way: [Need], left: [Int]) -> Int {
  way.sum(need => max(need.count - max(left[need.slot], 0), 0))
}
