// What a condition means, for claims to compare its ways with.
part of condition

// A condition as it was written. A word has the part or the reply that it names.
pub spec type Term = word(Text, Way) | group(Term) | both(Term, Term) | either(Term, Term)

// Each reading lists the words that are needed once every choice has been made. Earlier choices
// come first.
pub spec fn Term.readings(self) -> List<List<Way>> {
  match self {
    :word(_, item) => [[item]]
    :group(inner) => inner.readings()
    :both(left, right) => pairings(left.readings(), right.readings())
    :either(left, right) => left.readings() + right.readings()
  }
}

spec fn pairings(firsts: List<List<Way>>, seconds: List<List<Way>>) -> List<List<Way>> {
  firsts.flat_map(first => seconds.map(second => first + second))
}

// Whether this way needs all of these items together, and nothing else.
spec fn Way.is_sum_of(self, items: [Way]) -> Bool {
  (every part: Part {
    (@parts.get(part) else 0) == items.sum(item => item.parts.get(part) else 0)
  })
    and every reply: Reply {
      @replies.has(reply) == items.any(item => item.replies.has(reply))
    }
}

// Whether there's a way for each reading, in the same order, and no other.
pub spec fn are_ways_of(ways: [Way], readings: List<List<Way>>) -> Bool {
  ways.size == readings.size and every i in 0..ways.size { ways[i].is_sum_of(readings[i]) }
}
