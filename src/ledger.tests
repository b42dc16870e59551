import random

test "a ledger agrees with a plain list of stakes" (seed: u64) {
  var rng = random.new(seed), supply = rng.below(20)
  jobs = List.filled_by(1 + rng.below(20), row => 3 * row)
  var ledger = Ledger(supply, jobs), stakes = List.filled(jobs.size, Stake {})
  for _ in 0..60 {
    if rng.below(8) == 0 {
      ledger.top_up()
      supply = max(supply, stakes.sum(it => it.used))
    } else {
      // As in a real round, this is usually the oldest job that's upset, and its new stake holds.
      row = ledger.first_upset().map(job => job / 3) else rng.below(jobs.size)
      found = ledger.left_for(row)
      stakes[row] = Stake {
        used: rng.below(5),
        low: max(found - rng.below(4), 0),
        high: found + rng.below(4),
      }

      ledger.set(row, stakes[row])
    }

    var left = supply, upset = List<Int>()
    for row, stake in stakes {
      expect ledger.left_for(row) == left
      if left < stake.low or left > stake.high { upset.push(jobs[row]) }
      left = max(left - stake.used, 0)
    }

    expect ledger.first_upset() == upset.first()
    expect ledger.is_short() == (stakes.sum(it => it.used) > supply)
  }
}
