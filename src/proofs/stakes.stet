// Why a job keeps its way for as long as its stakes hold. `left` and `stakes` go by slot. Only
// proofs use this.
part of shopping

spec fn shortfall(needs: [Need], left: [Int]) -> Int {
  needs.sum(need => max(need.count - max(left.get(need.slot) else 0, 0), 0))
}

spec fn is_nearest(ways: [List<Need>], at: Int, left: [Int]) -> Bool {
  0 <= at < ways.size
    and (every i in 0..at { shortfall(ways[at], left) < shortfall(ways[i], left) })
    and every i in at..ways.size { shortfall(ways[at], left) <= shortfall(ways[i], left) }
}

spec fn all_allow(stakes: [Stake], left: [Int]) -> Bool {
  left.size == stakes.size and every slot, stake in stakes { stake.allows(left[slot]) }
}

// Whether the job takes that way from anything that its stakes allow.
spec fn are_stakes_for(stakes: [Stake], ways: [List<Need>], at: Int) -> Bool {
  opaque
  0 <= at < ways.size
    and (every slot, stake in stakes { stake.used == count_at(ways[at], slot) })
    and every left: [Int] {
      if all_allow(stakes, left) { is_nearest(ways, at, left) }
    }
}

spec fn is_decided(ways: [List<Need>], stakes: [Stake]) -> Bool {
  opaque
  if ways.is_empty() {
    return every stake in stakes { stake.used == 0 }
  }

  any at: Int { are_stakes_for(stakes, ways, at) }
}

proof fn decision_stands(ways: [List<Need>], stakes: [Stake], left: [Int], at: Int) {
  require is_decided(ways, stakes), all_allow(stakes, left), is_nearest(ways, at, left)
  claim every slot, stake in stakes { stake.used == count_at(ways[at], slot) }
}

spec fn is_need_of(need: Need, way: [Need]) -> Bool {
  any it in way { it.slot == need.slot and it.count == need.count }
}

spec fn Choice.is_made_from(self, ways: [List<Need>], left: [Int]) -> Bool {
  if @unmet is some(unmet) {
    unmet.size < ways.size
      and identical(@way, ways[unmet.size])
      and every i, need in unmet { is_need_of(need, ways[i]) }
  } else {
    any at in 0..ways.size { is_nearest(ways, at, left) and identical(@way, ways[at]) }
  }
}

// Whether the stake is narrow enough for this choice.
spec fn Choice.is_kept_by(self, stake: Stake, slot: Int, left: Int) -> Bool {
  stake.used == count_at(@way, slot)
    and if @unmet is some(unmet) {
      (every need in @way {
        if need.slot == slot { need.count <= stake.low }
      })
        and every need in unmet {
          if need.slot == slot { stake.high < need.count }
        }
    } else {
      stake.low == left and stake.high == left
    }
}

proof fn stakes_decide(job: Shopper, choice: Choice, found: [Int], stakes: [Stake]) {
  require choice.is_made_from(job.ways, found), found.size == stakes.size
  require every place in job.places { place.slot < stakes.size }
  require every slot, stake in stakes {
    if has_place(job.places, slot) {
      choice.is_kept_by(stake, slot, found[slot])
    } else {
      stake.used == 0
    }
  }

  claim is_decided(job.ways, stakes)

  if choice.unmet is some(unmet) {
    // Its way still lacks nothing, and each earlier one still lacks something.
    prove every left: [Int] {
      if all_allow(stakes, left) { is_nearest(job.ways, unmet.size, left) }
    }
  } else {
    // Its stakes allow only what it found.
    prove every left: [Int] {
      if all_allow(stakes, left) {
        every way in job.ways { shortfall(way, left) == shortfall(way, found) }
      }
    }
  }
}
