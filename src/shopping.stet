// Works out what's still to be bought for the parked jobs that have an answered way.
//
// Adding up what each job lacks isn't enough, because an older job may prefer a part that was meant
// for a younger one. So the jobs have their turns again and again, until none lacks anything.
import ./condition { Way }
import ./job { Job }
import ./names { Part }
import ./shop { Shop }
import ./sieve { Need, Sieve }

// How many to buy of each part, if any.
pub fn shopping_list(shop: Shop) -> Map<Part, Int> {
  var slots = Slots {}
  buyers = find_buyers(shop, edit slots)
  var supply = slots.parts.map(part => free_or_owed(shop, part))
  while play_round(buyers, edit supply) {}

  var list = Map<Part, Int>()
  for slot, part in slots.parts {
    quantity = supply[slot] - free_or_owed(shop, part)
    if quantity > 0 { list[part] = quantity }
  }

  list
}

fn free_or_owed(shop: Shop, part: Part) -> Int { shop.shelf.free(part) + shop.book.on_order(part) }

// A full shop may need thousands of rounds, so the parts are numbered.
type Slots { parts: List<Part> = [], numbers: Map<Part, u32> = Map() }

fn Slots.number(edit self, part: Part) -> u32 {
  if @numbers.get(part) is some(slot) { return slot }
  slot = u32(@parts.size)
  @numbers[part] = slot
  @parts.push(part)
  slot
}

// The answered ways of each parked job that has any, oldest job first.
fn find_buyers(shop: Shop, edit slots: Slots) -> List<Sieve> {
  var buyers = List<Sieve>()
  for ticket in shop.parked() {
    buyer = sieve_of(shop.job(ticket), edit slots)
    if not buyer.ways.is_empty() { buyers.push(buyer) }
  }

  buyers
}

fn sieve_of(job: Job, edit slots: Slots) -> Sieve {
  :parked(_, condition) = job.status else panic("only a parked job is bought for")
  var sieve = Sieve()
  for way in condition.ways {
    if way.is_answered(job.replies) { sieve.add(needs_of(way, edit slots)) }
  }

  sieve
}

fn needs_of(way: Way, edit slots: Slots) -> List<Need> {
  var needs = List<Need>()
  for part, count in way.parts {
    needs.push(Need { slot: slots.number(part), count: u32(count), part: proof_only(part) })
  }

  needs
}

// Gives each job its turn, adds what they lacked to the supply, and returns whether that was
// anything.
fn play_round(buyers: [Sieve], edit supply: List<Int>) -> Bool {
  var has_added = false
  for slot, count in take_turns(buyers, supply) {
    if count < 0 {
      supply[slot] -= count
      has_added = true
    }
  }

  has_added
}

// Returns how many of each part are left, which is negative if the jobs lacked some.
fn take_turns(buyers: [Sieve], supply: [Int]) -> List<Int> {
  var left = copy supply
  for buyer in buyers {
    for need in buyer.ways[nearest(buyer, left)] { left[need.slot] -= need.count }
  }

  left
}

// The first of the ways that lack the fewest units. After the first round, one usually lacks none,
// and the sieve finds that quickly.
fn nearest(buyer: Sieve, left: [Int]) -> Int {
  buyer.first_covered(left)
    else buyer.ways.find_min_by(way => units_short(way, left))
    else panic("a buyer has a way")
}

fn units_short(way: [Need], left: [Int]) -> Int {
  way.sum(need => max(need.count - max(left[need.slot], 0), 0))
}
