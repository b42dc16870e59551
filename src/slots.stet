// Numbers parts from 0, as they're met. The advice and the shopping list may share the same parts
// out thousands of times, so they keep their counts in lists, with a slot for each part.
import ./condition { Way, count_in }
import ./names { Part }

// How many a way needs of the part in that slot.
pub data Need { slot: u32, count: u32, part: ProofOnly<Part> }

// A part's slot is its position in the map, so each name is stored only once.
pub type Slots { pub readonly numbers: Map<Part, u32> = Map() }
  claim every part, slot in @numbers { @numbers.entry_list().get(slot)?.key == part }

pub fn Slots.new() -> Slots { Slots {} }

pub fn Slots.size(self) -> Size { @numbers.size }

pub fn Slots.part(self, slot: Int) -> read Part { @numbers.key_at(slot) }

pub fn Slots.number(edit self, part: Part) -> u32 {
  claim @numbers.get(part) == result and @extends(old self)

  if @numbers.get(part) is some(slot) { return slot }
  slot = u32(@size())
  @numbers[part] = slot
  slot
}

pub fn Slots.needs_of(edit self, way: Way) -> List<Need> {
  claim @extends(old self)
  claim are_needs_of(result, way) and @fits_needs(result)

  var needs = List<Need>()
  for part, count in way.parts {
    needs.push(Need { slot: @number(part), count: u32(count), part: proof_only(part) })
  }

  needs
}

// ## What slots and needs stand for

pub spec fn Slots.extends(self, was: Slots) -> Bool {
  every part, slot in was.numbers { @numbers.get(part) == slot }
}

pub spec fn Slots.fits_needs(self, needs: [Need]) -> Bool {
  every need in needs { @numbers.get(need.part) == need.slot }
}

pub spec fn are_needs_of(needs: [Need], way: Way) -> Bool {
  items = way.parts.entry_list()
  needs.size == items.size and every i in 0..needs.size {
    needs[i].part == items[i].key and needs[i].count == items[i].value
  }
}

pub spec fn count_at(way: [Need], slot: Int) -> Int {
  way.sum(need => if need.slot == slot { need.count } else { 0 })
}

pub proof fn counts_alike(needs: [Need], way: Way, slots: Slots) {
  require are_needs_of(needs, way), slots.fits_needs(needs)
  claim every part: Part {
    count_in(way, part)
      == if slots.numbers.get(part) is some(slot) { count_at(needs, slot) } else { 0 }
  }
}
