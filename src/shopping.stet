// Works out what's still to be bought for the parked jobs that have an answered way.
//
// Adding up what each job lacks isn't enough, because an older job may prefer a part that was meant
// for a younger one. So the jobs have their turns again and again, until none lacks anything.
part plan, rounds, proofs/plan, proofs/rounds, proofs/stakes, proofs/shopping

import ./condition { Way, count_in, used }
import ./job { Job }
import ./ledger { Ledger, Stake, counts_every_job, every_stake_holds, is_rising }
import ./names { Part, Reply, Ticket }
import ./shop { Shop }
import ./slots { Need, Slots, are_needs_of, count_at, counts_alike }

// How many to buy of each part, if any.
pub fn shopping_list(shop: Shop) -> Map<Part, Int> {
  claim succeeds and is_shopping_list(result, shop)

  spec jobs = ways_of(shop, shop.parked())
  var slots = Slots()
  needs = parked_needs(shop, edit slots)
  var plan = Plan(needs, List.filled_by(slots.size(), slot => free_or_owed(shop, slots.part(slot))))
  var rounds = 0  // Only the proof reads this, but it has to fit in an Int.
  loop {
    invariant rounds >= 0
      and stand_for_jobs(plan.needs(), jobs)
      and are_numbered_by(slots, plan.needs())
    invariant plan.ledgers.size == slots.size() and every part: Part {
      supply_after(shop, jobs, rounds, part)
        == if slots.numbers.has(part) {
          entry_for(slots, plan.supply(), part)
        } else {
          free_or_owed(shop, part)
        }
    }

    plan.settle()
    proof is_a_round(plan, slots, jobs, it => supply_after(shop, jobs, rounds, it))
    proof next_round(shop, jobs, rounds, it => supply_after(shop, jobs, rounds, it))
    if not plan.top_up() { break }
    rounds += 1
  }

  supply = plan.supply()
  prove every part: Part {
    supply_after(shop, jobs, rounds + 1, part) == supply_after(shop, jobs, rounds, part)
  }

  var list = Map<Part, Int>()
  for slot in 0..slots.size() {
    invariant every it: Part {
      (list.get(it) else 0)
        == if slots.numbers.get(it) is some(at) and at < slot {
          max(supply[at] - free_or_owed(shop, it), 0)
        } else {
          0
        }
    }

    invariant every _, listed in list { listed > 0 }

    part = slots.part(slot)
    quantity = supply[slot] - free_or_owed(shop, part)
    if quantity > 0 { list[part] = quantity }
  }

  prove is_list_after(list, shop, jobs, rounds)
  list
}

fn free_or_owed(shop: Shop, part: Part) -> Int { shop.shelf.free(part) + shop.book.on_order(part) }

// The answered ways of the parked jobs, oldest first.
fn parked_needs(shop: Shop, edit slots: Slots) -> List<List<List<Need>>> {
  claim succeeds and stand_for_jobs(result, ways_of(shop, shop.parked()))
  claim if succeeds { are_numbered_by(slots, result) }

  var jobs = List<List<List<Need>>>()
  for ticket in shop.parked() { jobs.push(answered_needs(shop.job(ticket), edit slots)) }
  jobs
}

fn answered_needs(job: Job, edit slots: Slots) -> List<List<Need>> {
  claim slots.extends(old slots)
  claim stand_for_ways(result, answered_ways(job))
    and every needs in result { slots.fits_needs(needs) }

  :parked(_, condition) = job.status else panic("only a parked job is bought for")
  var ways = List<List<Need>>()
  for way in condition.ways {
    if way.is_answered(job.replies) { ways.push(slots.needs_of(way)) }
  }

  ways
}
