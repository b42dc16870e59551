// What each job takes in the current round. A full shop may need a round for each screw on its
// list, in which only a few jobs choose differently. So the plan is kept from round to round, and a
// job has another turn only when one of its stakes stops holding.
part of shopping

// Where a job's stake in a part is kept.
data Place { slot: u32, row: Int }

// A job's answered ways, and a place for each part that they name.
type Shopper { ways: List<List<Need>>, places: List<Place> }
  claim are_places_for(@places, @ways)

type Plan {
  jobs: List<Shopper>,    // oldest first
  ledgers: List<Ledger>,  // by slot
  agenda: Agenda,
  left: List<Int>,  // Each turn reuses this, for how many of each part its job finds.
}
  claim @left.size == @ledgers.size and are_enrolled(@jobs, rosters_of(@ledgers))
  claim every job, shopper in @jobs {
    @agenda.is_due(job) or is_decided(shopper.ways, stakes_of(@ledgers, job))
  }
  claim every slot, it in @ledgers { @agenda.covers(slot, it) }

fn Plan.new(take jobs: List<List<List<Need>>>, supply: [Int]) -> Plan {
  claim identical(result.needs(), old jobs) and result.supply() == supply

  var rosters = List.filled(supply.size, List<Int>()), shoppers = List<Shopper>()
  var agenda = Agenda {}
  for job, ways in take jobs {
    invariant rosters.size == supply.size and are_enrolled(shoppers, rosters)
    invariant every roster in rosters { is_rising(roster) }
    invariant shoppers.size == job and every it in 0..job {
      agenda.is_due(it) and identical(shoppers[it].ways, (old jobs)[it])
    }

    places = enroll(job, ways, edit rosters)
    shoppers.push(Shopper { ways, places })
    agenda.add_job(job)
  }

  ledgers = List.filled_by(supply.size, slot => Ledger(supply[slot], rosters[slot]))
  Plan { jobs: shoppers, ledgers, agenda, left: supply }
}

// Adds the job to the roster of each part that it names.
fn enroll(job: Int, ways: [List<Need>], edit rosters: List<List<Int>>) -> List<Place> {
  proved require every roster in rosters { not roster.has(job) }
  claim are_places_for(result, ways) and has_enrolled(rosters, old rosters, job, result)

  var places = List<Place>()
  for i, needs in ways {
    invariant has_enrolled(rosters, old rosters, job, places) and are_places_for(places, ways[..i])

    for need in needs {
      if rosters[need.slot].last() == job { continue }
      places.push(Place { slot: need.slot, row: rosters[need.slot].size })
      rosters[need.slot].push(job)
    }
  }

  places
}

fn Plan.supply(self) -> List<Int> { @ledgers.map(it => Int(it.supply)) }

// Gives jobs their turns until every stake holds. Each then takes what it would in a fresh round.
fn Plan.settle(edit self) {
  claim @agenda.due.is_empty() and @supply() == (old self).supply()

  while @agenda.next_job() is some(job) {
    // A turn changes no roster, so each job's places stay right.
    invariant @left.size == @ledgers.size
      and identical(rosters_of(@ledgers), rosters_of(old @ledgers))

    // Whatever a turn upsets goes on the agenda, so an empty one means that all is well.
    invariant every slot, it in @ledgers { @agenda.covers(slot, it) }

    @jobs[job].take_turn(edit @ledgers, edit @left, proof_only(job))
    @agenda.review_all(@jobs[job].places, @ledgers)
  }
}

// Adds what the jobs lack to the supply, and returns whether that was anything.
fn Plan.top_up(edit self) -> Bool {
  claim @ledgers.size == (old @ledgers).size
    and every slot, it in old @ledgers { @ledgers[slot].supply == max(it.supply, it.used()) }
  claim result or @supply() == (old self).supply()

  var has_added = false
  while @agenda.short.pop() is some(slot) {
    invariant identical(rosters_of(@ledgers), rosters_of(old @ledgers))
    invariant every job: Int {
      identical(stakes_of(@ledgers, job), stakes_of(old @ledgers, job))
    }

    invariant every at, it in @ledgers {
      was = (old @ledgers)[at]
      @agenda.covers(at, it)
        and it.used() == was.used()
        and (it.supply == was.supply or (has_added and it.supply == max(was.supply, was.used())))
    }

    if not @ledgers[slot].is_short() { continue }
    @ledgers[slot].top_up()
    @agenda.review(slot, @ledgers[slot])
    has_added = true
  }

  has_added
}

// ## What's still to be done

type Agenda {
  due: Heap<Int> = Heap(),  // the jobs that need a turn
  short: List<u32> = [],    // the slots whose jobs may take more than the supply
}

fn Agenda.add_job(edit self, job: Int) {
  claim every it: Int { @is_due(it) == (it == job or (old self).is_due(it)) }

  @due.push(job, (one, other) => one < other)
}

// The oldest goes first, since its turn may upset younger ones.
fn Agenda.next_job(edit self) -> Int? {
  claim if result is none { @due.is_empty() }
  claim every it: Int {
    if (old self).is_due(it) { @is_due(it) or result == it }
  }

  job = try @due.peek()

  // A job may be due for several parts, and one turn serves for all.
  while @due.peek() == job { @due.pop((one, other) => one < other) }
  job
}

fn Agenda.review(edit self, slot: u32, ledger: Ledger) {
  claim @covers(slot, ledger) and @includes(old self)

  if ledger.first_upset() is some(job) { @add_job(job) }
  if ledger.is_short() { @short.push(slot) }
}

fn Agenda.review_all(edit self, places: [Place], ledgers: [Ledger]) {
  claim @includes(old self) and every slot, it in ledgers {
    if has_place(places, slot) { @covers(slot, it) }
  }

  for place in places { @review(place.slot, ledgers[place.slot]) }
}

// ## One job's turn

fn Shopper.take_turn(self, edit ledgers: List<Ledger>, edit left: List<Int>, job: ProofOnly<Int>) {
  proved require left.size == ledgers.size, is_enrolled(job, @places, rosters_of(ledgers))
  claim left.size == ledgers.size and has_only_restaked(ledgers, old ledgers, job, @places)
  claim is_decided(@ways, stakes_of(ledgers, job))

  for done, place in @places {
    invariant every it in @places[..done] { left[it.slot] >= 0 }

    left[place.slot] = ledgers[place.slot].left_for(place.row)
  }

  choice = choose(@ways, left) else return
  for done, place in @places {
    // Other jobs' stakes are left alone, so their choices still stand.
    invariant has_only_restaked(ledgers, old ledgers, job, @places)
    invariant every it in @places[..done] {
      choice.is_kept_by(ledgers[it.slot].stake_of(job), it.slot, left[it.slot])
    }

    ledgers[place.slot].set(place.row, choice.stake(place.slot, left[place.slot]))
  }

  proof stakes_decide(self, choice, left, stakes_of(ledgers, job))
}

// The way that a job takes. If that lacks nothing, `unmet` has one unmet need of each earlier way.
type Choice { way: [Need], unmet: List<Need>? }

// The first of the ways that lack the fewest units.
fn choose(ways: [List<Need>], left: [Int]) -> Choice? {
  claim if result is some(choice) { choice.is_made_from(ways, left) } else { ways.is_empty() }

  var unmet = List<Need>()
  for at, way in ways {
    invariant unmet.size == at and every i in 0..at { is_need_of(unmet[i], ways[i]) }

    need = way.first_where(it => it.count > left[it.slot]) else return Choice { way, unmet }
    unmet.push(need)
  }

  at = try ways.find_min_by(way => units_short(way, left))
  Choice { way: ways[at], unmet: none }
}

// A wide stake saves turns. A job that lacks nothing keeps its way while that's covered and those
// needs stay unmet. One that lacks something is upset by any change, but there are no more of those
// in a round than the units that it adds.
fn Choice.stake(self, slot: u32, left: Size) -> Stake {
  claim @is_kept_by(result, slot, left)

  used = @way.sum(need => if need.slot == slot { Int(need.count) } else { 0 })
  unmet = @unmet else return Stake { used, low: left, high: left }
  var stake = Stake { used, low: used }
  for need in unmet {
    if need.slot == slot { stake.high = min(stake.high, need.count - 1) }
  }

  stake
}

fn units_short(way: [Need], left: [Int]) -> Int {
  claim result == shortfall(way, left)

  way.sum(need => max(need.count - max(left[need.slot], 0), 0))
}
