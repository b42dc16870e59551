// Works out what's still to be bought for the parked jobs that have an answered way.
//
// Adding up what each job lacks isn't enough, because an older job may prefer a part that was meant
// for a younger one. So the jobs have their turns again and again, until none lacks anything.
part batch, rounds, proofs/batch, proofs/rounds, proofs/shopping

import ./condition { Way }
import ./job { Job }
import ./names { Part, Reply, Ticket }
import ./shop { Shop }
import ./sieve { Need }

// How many to buy of each part, if any. The size of a batch only affects how long that takes.
pub fn shopping_list(shop: Shop, batch_size: Int = 32) -> Map<Part, Int> {
  claim succeeds and is_shopping_list(result, shop)

  spec jobs = ways_of(shop, shop.parked())
  var slots = Slots {}
  var batches = batches_of(shop, batch_size, edit slots)
  proof takes_only_slots(batches, slots)
  var supply = slots.parts.map(part => free_or_owed(shop, part))
  var rounds = 0  // Only the proof reads this, but it has to fit in an Int.
  loop {
    invariant identical(all_ways(batches), jobs) and every batch in batches { slots.fits(batch) }
    invariant every part: Part {
      supply_after(shop, jobs, rounds, part)
        == if slots.numbers.has(part) {
          slots.count(supply, part)
        } else {
          free_or_owed(shop, part)
        }
    }

    spec before = supply
    proof next_round(shop, jobs, rounds, it => slots.count(before, it))
    proof takes_at_most(jobs, it => slots.count(before, it))
    if not play_round(edit batches, edit supply, proof_only(slots)) { break }
    rounds += 1
  }

  prove every part: Part {
    supply_after(shop, jobs, rounds + 1, part) == supply_after(shop, jobs, rounds, part)
  }

  var list = Map<Part, Int>()
  for slot, part in slots.parts {
    invariant every it: Part {
      (list.get(it) else 0)
        == if slots.numbers.get(it) is some(at) and at < slot {
          max(supply[at] - free_or_owed(shop, it), 0)
        } else {
          0
        }
    }

    invariant every _, listed in list { listed > 0 }

    quantity = supply[slot] - free_or_owed(shop, part)
    if quantity > 0 { list[part] = quantity }
  }

  prove is_list_after(list, shop, jobs, rounds)
  list
}

fn free_or_owed(shop: Shop, part: Part) -> Int { shop.shelf.free(part) + shop.book.on_order(part) }

// A full shop may need thousands of rounds, so the parts are numbered.
type Slots { parts: List<Part> = [], numbers: Map<Part, u32> = Map() }
  claim every part, slot in @numbers { @parts.get(slot) == part }
  claim every slot, part in @parts { @numbers.get(part) is some(number) and number == slot }

fn Slots.number(edit self, part: Part) -> u32 {
  claim @numbers.get(part) == result and @extends(old self)

  if @numbers.get(part) is some(slot) { return slot }
  slot = u32(@parts.size)
  @numbers[part] = slot
  @parts.push(part)
  slot
}

// The parked jobs, oldest first.
fn batches_of(shop: Shop, batch_size: Int, edit slots: Slots) -> List<Batch> {
  claim succeeds and identical(all_ways(result), ways_of(shop, shop.parked()))
  claim if succeeds {
    every batch in result { slots.fits(batch) }
  }

  var batches = List<Batch>(), batch = Batch {}
  parked = shop.parked()
  for done, ticket in parked {
    invariant identical(all_ways(batches) + batch.ways, ways_of(shop, parked[..done]))
    invariant slots.fits(batch) and every it in batches { slots.fits(it) }

    if batch.jobs.size == batch_size { batches.push(replace(edit batch, Batch {})) }
    batch.add(shop.job(ticket), edit slots)
  }

  batches + [batch]
}

// Gives each job its turn, adds what they lacked to the supply, and returns whether that was
// anything.
fn play_round(edit batches: List<Batch>, edit supply: List<Int>, slots: ProofOnly<Slots>) -> Bool {
  spec chosen = taken(all_ways(old batches), it => slots.count(old supply, it))

  proved require supply.size == slots.parts.size, every batch in batches { slots.fits(batch) }
  claim supply.size == slots.parts.size and every batch in batches { slots.fits(batch) }
  claim identical(all_ways(batches), all_ways(old batches))
  claim every part, slot in slots.numbers {
    supply[slot] == max((old supply)[slot], used(chosen, part))
  }

  claim result or supply == old supply

  var left = copy supply, has_added = false
  for done in 0..batches.size {
    spec older = all_ways((old batches)[..done])

    invariant left.size == supply.size and every part, slot in slots.numbers {
      left[slot] == supply[slot] - used(taken(older, it => slots.count(old supply, it)), part)
    }

    spec before = left
    spec younger = batches[done].ways
    proof carries_on(
      older,
      younger,
      it => slots.count(old supply, it),
      it => slots.count(before, it),
    )
    batches[done].serve(edit left, slots)
  }

  for slot, count in left {
    if count < 0 {
      supply[slot] -= count
      has_added = true
    }
  }

  has_added
}
