// What a Ledger's tree says of each job. Only proofs use this.
part of ledger

pub spec fn Stake.allows(self, left: Int) -> Bool { @low <= max(left, 0) <= @high }

// Whether it holds only where both of those do.
spec fn Stake.sums_up(self, older: Stake, younger: Stake) -> Bool {
  @used == older.used + younger.used
    and @low >= older.low
    and (younger.low == 0 or @low >= older.used + younger.low)
    and @high <= older.high
    and @high <= older.used + younger.high
}

spec fn is_summed(nodes: [Stake], node: Int) -> Bool {
  0 <= 2 * node < nodes.size - 1 and nodes[node].sums_up(nodes[2 * node], nodes[2 * node + 1])
}

// Whether a level of a tree has that many nodes. The first of them has that number too.
spec fn is_level(width: Int) -> Bool {
  width == 1 or (width > 1 and width % 2 == 0 and is_level(width / 2))
}

pub spec fn is_rising(jobs: [Int]) -> Bool {
  every j in 0..jobs.size {
    every i in 0..j { jobs[i] < jobs[j] }
  }
}

// What's used by the nodes that come before this one in its level.
spec fn used_before(nodes: [Stake], node: Int) -> Int {
  if node <= 1 { return 0 }
  used_before(nodes, node / 2) + if node % 2 == 1 { nodes.get(node - 1)?.used else 0 } else { 0 }
}

proof fn holds_at(ledger: Ledger, node: Int) {
  require ledger.is_settled(), 1 <= node < ledger.nodes.size
  claim ledger.nodes[node].allows(ledger.supply - used_before(ledger.nodes, node))

  if node == 1 { return }
  holds_at(ledger, node / 2)
}

proof fn adds_up(ledger: Ledger, width: Int, node: Int) {
  require is_level(width), width <= node < 2 * width <= ledger.nodes.size
  claim if node == width { used_before(ledger.nodes, node) == 0 }
  claim used_before(ledger.nodes, node) + ledger.nodes[node].used
    == if node + 1 == 2 * width {
      ledger.nodes[1].used
    } else {
      used_before(ledger.nodes, node + 1)
    }

  if width == 1 { return }
  adds_up(ledger, width / 2, node / 2)
}

// What's used in the rows above this one.
spec fn Ledger.used_above(self, row: Int) -> Int {
  if row == @width() { @used() } else { used_before(@nodes, @width() + row) }
}

// The jobs that are older than this one are in the rows above that one.
proof fn older_are_above(ledger: Ledger, job: Int, row: Int) {
  require job >= 0, 0 <= row <= ledger.jobs.size
  require every i, it in ledger.jobs { it >= 0 and (it < job) == (i < row) }
  claim ledger.used_by_older(job) == ledger.used_above(row)
  decreases job

  if job == 0 {
    adds_up(ledger, ledger.width(), ledger.width())
  } else if row > 0 and ledger.jobs[row - 1] == job - 1 {
    older_are_above(ledger, job - 1, row - 1)
    adds_up(ledger, ledger.width(), ledger.width() + row - 1)
  } else {
    older_are_above(ledger, job - 1, row)
  }
}

proof fn spare_rows_use_none(ledger: Ledger, row: Int) {
  require ledger.jobs.size <= row <= ledger.width()
  claim ledger.used_above(row) == ledger.used()
  decreases ledger.width() - row

  if row == ledger.width() { return }
  spare_rows_use_none(ledger, row + 1)
  adds_up(ledger, ledger.width(), ledger.width() + row)
}

// `used` counts every job.
pub proof fn counts_every_job(ledger: Ledger, jobs: Int) {
  require jobs >= 0, every job in ledger.jobs { 0 <= job < jobs }
  claim ledger.used() == ledger.used_by_older(jobs)

  older_are_above(ledger, jobs, ledger.jobs.size)
  spare_rows_use_none(ledger, ledger.jobs.size)
}

// If no job is upset, each one's stake allows what the older ones leave.
pub proof fn every_stake_holds(ledger: Ledger, job: Int) {
  require ledger.is_settled(), job >= 0, every it in ledger.jobs { it >= 0 }
  claim ledger.stake_of(job).allows(ledger.supply - ledger.used_by_older(job))

  row = ledger.jobs.find(job) else return
  older_are_above(ledger, job, row)
  holds_at(ledger, ledger.width() + row)
}
