// Finds the first of a job's ways that the free parts cover. Its ways mostly need the same things,
// so each need is tested once, and rules out all the ways that have it.
import ./slots { Need }

// A need, with a bit set for each way that has it.
data SharedNeed { slot: u32, count: u32, ways: u64 }

spec fn SharedNeed.stands_for(self, need: Need, way: Int) -> Bool {
  @slot == need.slot and @count == need.count and has_bit(@ways, way)
}

pub type Sieve {
  pub readonly ways: List<List<Need>> = [],
  all_ways: u64 = 0,
  needs: List<SharedNeed> = [],
}
  claim @ways.size <= 64 and every way in 0..64 { has_bit(@all_ways, way) == (way < @ways.size) }
  claim every way in 0..@ways.size {
    every need in @ways[way] {
      any it in @needs { it.stands_for(need, way) }
    }
  }

  claim every it in @needs {
    every way in 0..64 {
      if has_bit(it.ways, way) {
        way < @ways.size and any need in @ways[way] { it.stands_for(need, way) }
      }
    }
  }

pub fn Sieve.new() -> Sieve {
  claim result.ways.is_empty()

  Sieve {}
}

pub fn Sieve.add(edit self, take way: List<Need>) {
  require @ways.size < 64
  claim identical(@ways, old @ways + [old way])

  bit = u64(1) <<% @ways.size
  for need in way {
    if @needs.find_where(it => it.slot == need.slot and it.count == need.count) is some(at) {
      @needs[at].ways |= bit
    } else {
      @needs.push(SharedNeed { slot: need.slot, count: need.count, ways: bit })
    }
  }

  @all_ways |= bit
  @ways.push(way)
}

spec fn is_enough(free: [Int], slot: Int, count: Int) -> Bool { count <= (free.get(slot) else 0) }

pub spec fn covers(free: [Int], way: [Need]) -> Bool {
  every need in way { is_enough(free, need.slot, need.count) }
}

// `free[slot]` is how many of that part are left.
pub fn Sieve.first_covered(self, free: [Int]) -> Int? {
  claim result == @ways.find_where(way => covers(free, way))

  var left = @all_ways
  for done, need in @needs {
    invariant every way in 0..64 {
      has_bit(left, way)
        == (way < @ways.size and every it in @needs[..done] {
          is_enough(free, it.slot, it.count) or not has_bit(it.ways, way)
        })
    }

    if need.count <= free[need.slot] { continue }
    left &= ~need.ways
    if left == 0 { break }
  }

  prove every way in 0..64 {
    has_bit(left, way) == (way < @ways.size and covers(free, @ways[way]))
  }

  first_bit(left)
}

fn first_bit(mask: u64) -> Int? {
  claim if result is some(first) { has_bit(mask, first) }
  claim every bit in 0..64 {
    if bit < (result else 64) { not has_bit(mask, bit) }
  }

  if mask == 0 { none } else { mask.trailing_zeros() }
}
