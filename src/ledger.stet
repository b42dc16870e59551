// One part's supply, and what each job that names it takes in a round of the shopping list. After a
// change, it finds the oldest job that might choose differently, without visiting the others.
part proofs/ledger

// A job takes `used` of the part, and would choose the same if it found from `low` to `high` left.
// The same goes for several jobs that have their turns one after another.
pub data Stake { used: Size = 0, low: Size = 0, high: Size = Size.largest() }

// `left` is negative if older jobs lacked some. Those are bought for them, which leaves none.
fn Stake.holds(self, left: Int) -> Bool { @low <= max(left, 0) <= @high }

fn Stake.then(self, younger: Stake) -> Stake {
  claim result.sums_up(self, younger)

  Stake {
    used: @used + younger.used,
    low: if younger.low == 0 { @low } else { max(@low, @used + younger.low) },
    high: min(@high, @used + younger.high),
  }
}

pub type Ledger {
  pub readonly supply: Size,     // how many are free, owed or on the list
  pub readonly jobs: List<Int>,  // the job in each row, oldest first

  // A binary tree, whose root is node 1. Node n sums up nodes 2n and 2n + 1, and the second half of
  // the list has the rows.
  nodes: List<Stake>,
}
  claim is_level(@nodes.size) and @nodes.size >= 2 and @jobs.size <= @nodes.size / 2
  claim is_rising(@jobs)
  claim every node in 1..@nodes.size / 2 { is_summed(@nodes, node) }
  claim every node in @nodes.size / 2 + @jobs.size..@nodes.size { @nodes[node].used == 0 }

pub spec fn Ledger.stake_of(self, job: Int) -> Stake {
  row = @jobs.find(job) else return Stake {}
  @nodes[@width() + row]
}

pub spec fn Ledger.used_by_older(self, job: Int) -> Int {
  claim result >= 0

  if job <= 0 { 0 } else { @used_by_older(job - 1) + @stake_of(job - 1).used }
}

pub spec fn Ledger.is_settled(self) -> Bool { @nodes[1].allows(@supply) }

pub fn Ledger.new(supply: Size, take jobs: List<Int>) -> Ledger {
  proved require is_rising(jobs)
  claim result.supply == supply and result.jobs == old jobs
  claim result.is_settled() and not result.is_short()

  var width = 1
  while width < jobs.size { width *= 2 }

  Ledger { supply, jobs, nodes: List.filled(2 * width, Stake {}) }
}

fn Ledger.width(self) -> Int { @nodes.size / 2 }

pub fn Ledger.set(edit self, row: Int, stake: Stake) {
  require 0 <= row < @jobs.size
  claim every job: Int {
    @stake_of(job) == if job == @jobs[row] { stake } else { (old self).stake_of(job) }
  }

  var node = @width() + row
  if @nodes[node] == stake { return }
  @nodes[node] = stake
  while node > 1 {
    invariant every it in 1..@nodes.size / 2 { it == node / 2 or is_summed(@nodes, it) }

    node /= 2
    @nodes[node] = @nodes[2 * node].then(@nodes[2 * node + 1])
  }
}

// How many the older jobs leave for the one in this row.
pub fn Ledger.left_for(self, row: Int) -> Size {
  var left: Int = @supply, node = @width() + row
  while node > 1 {
    if node % 2 == 1 { left -= @nodes[node - 1].used }
    node /= 2
  }

  max(left, 0)
}

// The oldest job whose stake doesn't hold.
pub fn Ledger.first_upset(self) -> Int? {
  claim if result is some(job) { @jobs.has(job) } else { @is_settled() }

  if @nodes[1].holds(@supply) { return none }
  var left: Int = @supply, node = 1
  while node < @width() {
    node *= 2
    if @nodes[node].holds(left) {
      left -= @nodes[node].used
      node += 1
    }
  }

  @jobs[node - @width()]
}

pub fn Ledger.used(self) -> Size { @nodes[1].used }

pub fn Ledger.is_short(self) -> Bool { @used() > @supply }

// Adds what the jobs lack to the supply.
pub fn Ledger.top_up(edit self) { @supply = max(@supply, @used()) }
