// Finds the single purchase, of one kind of part, that would wake the most jobs.
//
// Counting the jobs that lack a part isn't enough, because they may compete for other parts too. So
// this plays out the delivery. Nor is more always better, since a large purchase may wake an old
// job that takes what two younger ones needed. So it tries each quantity with a different outcome.
part contest, proofs/best_quantity, proofs/contest, proofs/entrants

import ./condition { Way, count_in, used }
import ./job { Job }
import ./names { Part, Reply, Ticket }
import ./parts { Count }
import ./shelf { Shelf }
import ./shop { Shop }
import ./sieve { Sieve }
import ./slots { Slots, are_needs_of, count_at, counts_alike }

pub data Purchase { part: Part, quantity: Int, wakes: Int }

spec fn Purchase.is_honest(self, shop: Shop, limit: Count) -> Bool {
  1 <= @quantity <= limit and @wakes > 0 and @wakes == shop.would_wake(@part, @quantity)
}

// Whether it's of this part, and wakes more jobs than that quantity would, or as many with no more.
spec fn Purchase.is_as_good_as(self, shop: Shop, part: Part, quantity: Count) -> Bool {
  wakes = shop.would_wake(part, quantity)
  @part == part and (@wakes > wakes or (@wakes == wakes and @quantity <= quantity))
}

// Returns each part's best purchase of at most `limit` units, if it has one that wakes a job. Those
// that wake the most come first, and then those that take the fewest units.
pub fn best_purchases(shop: Shop, limit: Count) -> List<Purchase> {
  spec is_valid = shop.is_numbered() and shop.is_settled()

  // Each purchase wakes as many jobs as it says.
  claim if succeeds and is_valid {
    every purchase in result { purchase.is_honest(shop, limit) }
  }

  // Any purchase that would wake a job is listed, or one of the same part that's as good.
  claim if succeeds and is_valid {
    every part: Part, quantity: Count {
      if quantity <= limit and shop.would_wake(part, quantity) > 0 {
        any purchase in result { purchase.is_as_good_as(shop, part, quantity) }
      }
    }
  }

  // Nothing that could be bought would wake more jobs than the first.
  claim if succeeds and is_valid {
    every part: Part, quantity: Count {
      if quantity <= limit {
        shop.would_wake(part, quantity) <= (result.first()?.wakes else 0)
      }
    }
  }

  claim succeeds and every j in 0..result.size {
    every i in 0..j {
      (-result[i].wakes, result[i].quantity) <= (-result[j].wakes, result[j].quantity)
    }
  }

  var purchases = List<Purchase>()
  found = contests(shop)
  proof if is_valid { contests_match_deliveries(shop, found) }
  for part, contest in found {
    invariant if is_valid {
      every purchase in purchases { purchase.is_honest(shop, limit) }
    }

    invariant if is_valid {
      every other: Part, quantity: Count {
        if not _rest.has(other) and quantity <= limit and shop.would_wake(other, quantity) > 0 {
          any purchase in purchases { purchase.is_as_good_as(shop, other, quantity) }
        }
      }
    }

    if contest.best(limit) is some(Outcome { quantity, wakes }) {
      purchases.push(Purchase { part, quantity, wakes })
    }
  }

  purchases.sort_by(it => (-it.wakes, it.quantity, it.part[..]))
  purchases
}

fn contests(shop: Shop) -> Map<Part, Contest> {
  claim succeeds and are_for(result, shop.shelf)
  claim if succeeds and shop.is_numbered() {
    every part: Part {
      identical(entered(result, part), entrants(shop, part, shop.jobs.size()))
    }
  }

  var found = Map<Part, Contest>()
  parked = shop.parked()
  for done, ticket in parked {
    spec last = if done == 0 { 0 } else { shop.number_of(parked[done - 1]) }

    invariant are_for(found, shop.shelf)
    invariant if shop.is_numbered() {
      every part: Part { identical(entered(found, part), entrants(shop, part, last)) }
    }

    job = shop.job(ticket)
    prove if shop.is_numbered() {
      every part: Part {
        identical(
          entrants(shop, part, job.number),
          with_job(entrants(shop, part, last), job, shop.shelf, part),
        )
      }
    } by {
      next_entrant(shop, last, ticket, job)
    }

    enter_job(edit found, job, shop.shelf)
  }

  proof if shop.is_numbered() {
    last = if parked.is_empty() { 0 } else { shop.number_of(parked[parked.size - 1]) }
    none_enter_between(shop, last, shop.jobs.size())
  }

  found
}

fn enter_job(edit found: Map<Part, Contest>, job: Job, shelf: Shelf) {
  spec is_youngest = every part: Part {
    every entrant in entered(old found, part) { entrant.number < job.number }
  }

  proved require are_for(found, shelf)
  claim are_for(found, shelf)
  claim if is_youngest {
    every part: Part {
      identical(entered(found, part), with_job(entered(old found, part), job, shelf, part))
    }
  }

  :parked(_, condition) = job.status else panic("only a parked job can be entered")
  for done, way in condition.ways {
    invariant are_for(found, shelf)
    invariant if is_youngest {
      every part: Part {
        identical(
          entered(found, part),
          with_ways(
            entered(old found, part),
            job.number,
            hopeful(condition.ways[..done], job.replies, shelf, part),
          ),
        )
      }
    }

    if not job.replies.has_all(way.replies) { continue }
    part = only_lack(way, shelf) else continue
    found.get_or_insert_by(part, () => Contest(part, shelf)).enter(job.number, way, part, shelf)
  }
}

spec fn lacks_only(way: Way, shelf: Shelf, bought: Part) -> Bool {
  every part: Part { (count_in(way, part) > shelf.free(part)) == (part == bought) }
}

// The part that a way is short of, if there's just one.
fn only_lack(way: Way, shelf: Shelf) -> Part? {
  claim every part: Part { (result == part) == lacks_only(way, shelf, part) }

  var lack: Part? = none
  for part, count in way.parts {
    invariant every it: Part {
      (lack == it) == (not _rest.has(it) and count_in(way, it) > shelf.free(it))
    }

    if count <= shelf.free(part) { continue }
    if lack is not none { return none }
    lack = part
  }

  lack
}
