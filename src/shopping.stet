// Works out what's still to be bought for the parked jobs that have an answered way.
//
// Adding up what each job lacks isn't enough, because an older job may prefer a part that was meant
// for a younger one. So the jobs have their turns again and again, until none lacks anything.
part batch

import ./condition { Way }
import ./job { Job }
import ./names { Part }
import ./shop { Shop }
import ./sieve { Need }

// How many to buy of each part, if any. The size of a batch only affects how long that takes.
pub fn shopping_list(shop: Shop, batch_size: Int = 32) -> Map<Part, Int> {
  var slots = Slots {}
  var batches = batches_of(shop, batch_size, edit slots)
  var supply = slots.parts.map(part => free_or_owed(shop, part))
  while play_round(edit batches, edit supply) {}

  var list = Map<Part, Int>()
  for slot, part in slots.parts {
    quantity = supply[slot] - free_or_owed(shop, part)
    if quantity > 0 { list[part] = quantity }
  }

  list
}

fn free_or_owed(shop: Shop, part: Part) -> Int { shop.shelf.free(part) + shop.book.on_order(part) }

// A full shop may need thousands of rounds, so the parts are numbered.
type Slots { parts: List<Part> = [], numbers: Map<Part, u32> = Map() }

fn Slots.number(edit self, part: Part) -> u32 {
  if @numbers.get(part) is some(slot) { return slot }
  slot = u32(@parts.size)
  @numbers[part] = slot
  @parts.push(part)
  slot
}

// The parked jobs, oldest first.
fn batches_of(shop: Shop, batch_size: Int, edit slots: Slots) -> List<Batch> {
  var batches = List<Batch>(), batch = Batch {}
  for ticket in shop.parked() {
    if batch.jobs.size == batch_size { batches.push(replace(edit batch, Batch {})) }
    batch.add(shop.job(ticket), edit slots)
  }

  batches + [batch]
}

// Gives each job its turn, adds what they lacked to the supply, and returns whether that was
// anything.
fn play_round(edit batches: List<Batch>, edit supply: List<Int>) -> Bool {
  var left = copy supply, has_added = false
  for edit batch in batches { batch.serve(edit left) }
  for slot, count in left {
    if count < 0 {
      supply[slot] -= count
      has_added = true
    }
  }

  has_added
}
