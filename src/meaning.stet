// What a condition means, for claims to compare its ways with.
part of condition

// A condition as it was written. A word has the part or the reply that it names.
pub spec type Term = word(Text, Way) | group(Term) | both(Term, Term) | either(Term, Term)

pub spec fn unspaced(text: [u8]) -> [u8] { text.filter(byte => not byte.is_space()) }

pub spec fn Term.written(self) -> [u8] {
  match self {
    :word(text, _) => unspaced(text)
    :group(inner) => "(" + inner.written() + ")"
    :both(left, right) => left.written() + "&" + right.written()
    :either(left, right) => left.written() + "|" + right.written()
  }
}

spec fn Term.is_single(self) -> Bool { self is :word(_, _) | :group(_) }

// Whether the text can be read only as this term. Operators group to the left, and aren't mixed.
pub spec fn Term.is_well_formed(self) -> Bool {
  match self {
    :word(text, item) => text.size <= Size.max_items() and identical(meaning_of(text), some(item))
    :group(inner) => inner.is_well_formed()
    :both(left, right) => left is not :either(_, _)
      and right.is_single()
      and left.is_well_formed()
      and right.is_well_formed()
    :either(left, right) => left is not :both(_, _)
      and right.is_single()
      and left.is_well_formed()
      and right.is_well_formed()
  }
}

fn meaning_of(word: Str) -> Way? {
  parse_word(word) catch _ { none }
}

// Each reading lists the words that are needed once every choice has been made. Earlier choices
// come first.
pub spec fn Term.readings(self) -> List<List<Way>> {
  match self {
    :word(_, item) => [[item]]
    :group(inner) => inner.readings()
    :both(left, right) => pairings(left.readings(), right.readings())
    :either(left, right) => left.readings() + right.readings()
  }
}

spec fn pairings(firsts: List<List<Way>>, seconds: List<List<Way>>) -> List<List<Way>> {
  firsts.flat_map(first => seconds.map(second => first + second))
}

// Whether this way needs all of these items together, and nothing else.
spec fn Way.is_sum_of(self, items: [Way]) -> Bool {
  (every part: Part {
    (@parts.get(part) else 0) == items.sum(item => item.parts.get(part) else 0)
  })
    and every reply: Reply {
      @replies.has(reply) == items.any(item => item.replies.has(reply))
    }
}

// Whether there's a way for each reading, in the same order, and no other.
pub spec fn are_ways_of(ways: [Way], readings: List<List<Way>>) -> Bool {
  ways.size == readings.size and every i in 0..ways.size { ways[i].is_sum_of(readings[i]) }
}

spec fn Way.includes(self, item: Way) -> Bool {
  item.is_covered(@replies, part => @parts.get(part) else 0)
}

// Whether a job that has this way's parts and replies has what the term asks for, as anyone would
// read it. This takes no account of a part that's named twice.
pub spec fn Term.is_true_of(self, way: Way) -> Bool {
  match self {
    :word(_, item) => way.includes(item)
    :group(inner) => inner.is_true_of(way)
    :both(left, right) => left.is_true_of(way) and right.is_true_of(way)
    :either(left, right) => left.is_true_of(way) or right.is_true_of(way)
  }
}

// No way leaves out something that the condition asks for.
pub proof fn no_way_falls_short(term: Term, ways: [Way]) {
  require are_ways_of(ways, term.readings())
  claim every way in ways { term.is_true_of(way) }

  prove every i in 0..ways.size { term.is_true_of(ways[i]) } by {
    any_reading_is_enough(term, ways[i])
  }
}

proof fn any_reading_is_enough(term: Term, way: Way) {
  claim if any reading in term.readings() {
    every item in reading { way.includes(item) }
  } {
    term.is_true_of(way)
  }

  if term is :group(inner) { any_reading_is_enough(inner, way) }
  if term is :both(left, right) | :either(left, right) {
    any_reading_is_enough(left, way)
    any_reading_is_enough(right, way)
  }
}
