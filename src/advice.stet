// Finds the single purchase, of one kind of part, that would wake the most jobs.
//
// Counting the jobs that lack a part isn't enough, because they may compete for other parts too. So
// this plays out the delivery. Nor is more always better, since a large order may wake an old job
// that takes what two younger ones needed. So it tries each quantity that has a different outcome.
import ./condition { Way }
import ./job { Stage }
import ./names { Part }
import ./parts { Count }
import ./shelf { Shelf }
import ./shop { Shop }

pub data Purchase { part: Part, quantity: Int, wakes: Int }

// Returns each part's best purchase of at most `limit` units, if it has one that wakes a job. Those
// that wake the most come first, and then those that take the fewest units.
pub fn best_purchases(shop: Shop, limit: Count) -> List<Purchase> {
  var purchases = List<Purchase>()
  for part, contest in contests(shop) {
    if contest.best(limit) is some(Outcome { quantity, wakes }) {
      purchases.push(Purchase { part, quantity, wakes })
    }
  }

  purchases.sort_by(it => (-it.wakes, it.quantity, it.part[..]))
  purchases
}

// A contest is played many times, so it numbers its parts. The one that's bought is in slot 0.
data Need { slot: u32, count: u32 }

// A job, with just those of its ways that lack nothing but the part that's bought. `least` is the
// fewest of that part that any of them takes.
data Contender { number: Int, ways: List<List<Need>> = [], least: Int }

// The jobs that buying one part might wake, oldest first, and what's free of the parts they need.
data Contest {
  slots: Map<Part, u32> = Map(),
  free: List<Int> = [],
  contenders: List<Contender> = [],
}

// `quantity` is how much of the purchase the jobs took.
data Outcome { quantity: Int, wakes: Int }

fn contests(shop: Shop) -> Map<Part, Contest> {
  var found = Map<Part, Contest>()
  for row in shop.jobs.all_by(it => it.stage).under(Stage.parked.name) {
    job = row.value()
    :parked(_, condition) = job.status else panic("the index has only parked jobs here")
    for way in condition.ways {
      if not job.replies.has_all(way.replies) { continue }
      lacking = way.parts.filter_map((part, count) => if count > shop.shelf.free(part) {
        some(copy part)
      } else {
        none
      })

      if lacking is [part] {
        found.get_or_insert(part, Contest {}).enter(job.number, way, part, shop.shelf)
      }
    }
  }

  found
}

fn Contest.slot_of(edit self, part: Part, shelf: Shelf) -> u32 {
  if @slots.get(part) is some(slot) { return slot }
  slot = u32(@free.size)
  @slots[part] = slot
  @free.push(shelf.free(part))
  slot
}

fn Contest.enter(edit self, number: Int, way: Way, bought: Part, shelf: Shelf) {
  _ = @slot_of(bought, shelf)
  var needs = List<Need>()
  for part, count in way.parts {
    needs.push(Need { slot: @slot_of(part, shelf), count: u32(count) })
  }

  count = way.parts[bought]
  if @contenders.last()?.number != number { @contenders.push(Contender { number, least: count }) }
  edit contender = @contenders[@contenders.size - 1]
  contender.ways.push(needs)
  contender.least = min(contender.least, count)
}

fn Contest.best(self, limit: Count) -> Outcome? {
  var best = @play(limit)
  if best.wakes == 0 { return none }

  // Every quantity from what the jobs took up to what was offered has the same outcome, so the next
  // to try is one less than they took. It has to cover the smallest needs of as many jobs.
  smallest_needs = @contenders.map(contender => contender.least).sorted()
  var quantity = best.quantity - 1
  while @free[0] + quantity >= smallest_needs[..best.wakes].sum() {
    outcome = @play(quantity)
    if outcome.wakes >= best.wakes { best = outcome }
    quantity = outcome.quantity - 1
  }

  best
}

// Wakes the jobs as a delivery would.
fn Contest.play(self, quantity: Int) -> Outcome {
  var free = copy @free, wakes = 0
  free[0] += quantity
  for contender in @contenders {
    if contender.least > free[0] { continue }
    way = contender.ways.first_where(needs => needs.all(need => need.count <= free[need.slot]))
      else continue
    for need in way { free[need.slot] -= need.count }
    wakes += 1
  }

  Outcome { quantity: quantity - free[0], wakes }
}
