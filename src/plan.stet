// What each job takes in the current round. A full shop may need a round for each screw on its
// list, in which only a few jobs choose differently. So the plan is kept from round to round, and a
// job has another turn only when one of its stakes stops holding.
part of shopping

// Where a job's stake in a part is kept.
data Place { slot: u32, row: Int }

// A job's answered ways, and a place for each part that they name.
type Shopper { ways: List<List<Need>>, places: List<Place> }

type Plan {
  jobs: List<Shopper>,    // oldest first
  ledgers: List<Ledger>,  // by slot
  agenda: Agenda,
  left: List<Int>,  // Each turn reuses this, for how many of each part its job finds.
}

fn Plan.new(take jobs: List<List<List<Need>>>, supply: [Int]) -> Plan {
  var rosters = List.filled(supply.size, List<Int>()), shoppers = List<Shopper>()
  var agenda = Agenda {}
  for job, ways in take jobs {
    places = enroll(job, ways, edit rosters)
    shoppers.push(Shopper { ways, places })
    agenda.add_job(job)
  }

  ledgers = List.filled_by(supply.size, slot => Ledger(supply[slot], rosters[slot]))
  Plan { jobs: shoppers, ledgers, agenda, left: supply }
}

// Adds the job to the roster of each part that it names.
fn enroll(job: Int, ways: [List<Need>], edit rosters: List<List<Int>>) -> List<Place> {
  var places = List<Place>()
  for needs in ways {
    for need in needs {
      if rosters[need.slot].last() == job { continue }
      places.push(Place { slot: need.slot, row: rosters[need.slot].size })
      rosters[need.slot].push(job)
    }
  }

  places
}

// Gives jobs their turns until every stake holds. Each then takes what it would in a fresh round.
fn Plan.settle(edit self) {
  while @agenda.next_job() is some(job) {
    @jobs[job].take_turn(edit @ledgers, edit @left)
    for place in @jobs[job].places { @agenda.review(place.slot, @ledgers[place.slot]) }
  }
}

// Adds what the jobs lack to the supply, and returns whether that was anything.
fn Plan.top_up(edit self) -> Bool {
  var has_added = false
  while @agenda.short.pop() is some(slot) {
    if not @ledgers[slot].is_short() { continue }
    @ledgers[slot].top_up()
    @agenda.review(slot, @ledgers[slot])
    has_added = true
  }

  has_added
}

// ## What's still to be done

type Agenda {
  due: Heap<Int> = Heap(),  // the jobs that need a turn
  short: List<u32> = [],    // the slots whose jobs may take more than the supply
}

fn Agenda.add_job(edit self, job: Int) { @due.push(job, (one, other) => one < other) }

// The oldest goes first, since its turn may upset younger ones.
fn Agenda.next_job(edit self) -> Int? {
  job = try @due.peek()

  // A job may be due for several parts, and one turn serves for all.
  while @due.peek() == job { @due.pop((one, other) => one < other) }
  job
}

fn Agenda.review(edit self, slot: u32, ledger: Ledger) {
  if ledger.first_upset() is some(job) { @add_job(job) }
  if ledger.is_short() { @short.push(slot) }
}

// ## One job's turn

fn Shopper.take_turn(self, edit ledgers: List<Ledger>, edit left: List<Int>) {
  for place in @places { left[place.slot] = ledgers[place.slot].left_for(place.row) }
  choice = choose(@ways, left) else return
  for place in @places {
    ledgers[place.slot].set(place.row, choice.stake(place.slot, left[place.slot]))
  }
}

// The way that a job takes. If that lacks nothing, `unmet` has one unmet need of each earlier way.
type Choice { way: [Need], unmet: List<Need>? }

// The first of the ways that lack the fewest units.
fn choose(ways: [List<Need>], left: [Int]) -> Choice? {
  var unmet = List<Need>()
  for way in ways {
    need = way.first_where(it => it.count > left[it.slot]) else return Choice { way, unmet }
    unmet.push(need)
  }

  Choice { way: ways[try ways.find_min_by(way => units_short(way, left))], unmet: none }
}

// A wide stake saves turns. A job that lacks nothing keeps its way while that's covered and those
// needs stay unmet. One that lacks something is upset by any change, but there are no more of those
// in a round than the units that it adds.
fn Choice.stake(self, slot: u32, left: Size) -> Stake {
  used = @way.first_where(need => need.slot == slot)?.count else 0
  unmet = @unmet else return Stake { used, low: left, high: left }
  var stake = Stake { used, low: used }
  for need in unmet {
    if need.slot == slot { stake.high = min(stake.high, need.count - 1) }
  }

  stake
}

fn units_short(way: [Need], left: [Int]) -> Int {
  claim result == shortfall(way, left)

  way.sum(need => max(need.count - max(left[need.slot], 0), 0))
}
