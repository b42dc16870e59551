// One part's supply, and what each job that names it takes in a round of the shopping list. After a
// change, it finds the oldest job that might choose differently, without visiting the others.

// A job takes `used` of the part, and would choose the same if it found from `low` to `high` left.
// The same goes for several jobs that have their turns one after another.
pub data Stake { used: Size = 0, low: Size = 0, high: Size = Size.largest() }

// `left` is negative if older jobs lacked some. Those are bought for them, which leaves none.
fn Stake.holds(self, left: Int) -> Bool { @low <= max(left, 0) <= @high }

fn Stake.then(self, younger: Stake) -> Stake {
  Stake {
    used: @used + younger.used,
    low: if younger.low == 0 { @low } else { max(@low, @used + younger.low) },
    high: min(@high, @used + younger.high),
  }
}

pub type Ledger {
  pub readonly supply: Size,     // how many are free, owed or on the list
  pub readonly jobs: List<Int>,  // the job in each row, oldest first

  // A binary tree, whose root is node 1. Node n sums up nodes 2n and 2n + 1, and the second half of
  // the list has the rows.
  nodes: List<Stake>,
}

pub fn Ledger.new(supply: Size, take jobs: List<Int>) -> Ledger {
  var width = 1
  while width < jobs.size { width *= 2 }
  Ledger { supply, jobs, nodes: List.filled(2 * width, Stake {}) }
}

fn Ledger.width(self) -> Int { @nodes.size / 2 }

pub fn Ledger.set(edit self, row: Int, stake: Stake) {
  var node = @width() + row
  if @nodes[node] == stake { return }
  @nodes[node] = stake
  while node > 1 {
    node /= 2
    @nodes[node] = @nodes[2 * node].then(@nodes[2 * node + 1])
  }
}

// How many the older jobs leave for the one in this row.
pub fn Ledger.left_for(self, row: Int) -> Size {
  var left: Int = @supply, node = @width() + row
  while node > 1 {
    if node % 2 == 1 { left -= @nodes[node - 1].used }
    node /= 2
  }

  max(left, 0)
}

// The oldest job whose stake doesn't hold.
pub fn Ledger.first_upset(self) -> Int? {
  if @nodes[1].holds(@supply) { return none }
  var left: Int = @supply, node = 1
  while node < @width() {
    node *= 2
    if @nodes[node].holds(left) {
      left -= @nodes[node].used
      node += 1
    }
  }

  @jobs[node - @width()]
}

pub fn Ledger.used(self) -> Size { @nodes[1].used }

pub fn Ledger.is_short(self) -> Bool { @used() > @supply }

// Adds what the jobs lack to the supply.
pub fn Ledger.top_up(edit self) { @supply = max(@supply, @used()) }
