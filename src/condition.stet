// What a parked job is waiting for, such as `screen & (battery-a | battery-b) & @approved`.
//
// A condition is multiplied out into the ways of meeting it. Testing its terms one by one wouldn't
// do, since in `(a | b) & (a | c)` a single `a` would then count twice.
part meaning

import scan
import ./names { Part, Reply, parse_name }
import ./parts { Parts, add_item, parse_item }
import ./rejection { Rejection }

const max_terms = 16
const max_ways = 64  // A Sieve has room for no more.

const spaces = ascii_set_where(byte => byte.is_space())
const term_ends = ascii_set("&|() \t\r")

// One way to meet a condition. All of it is needed.
pub data Way { parts: Parts = Map(), replies: Set<Reply> = Set() }

pub data Condition {
  text: Text,       // as it was written, in lower case and without spaces
  ways: List<Way>,  // in order of preference, which is the order in which choices were written
}

pub spec fn count_in(way: Way, part: Part) -> Int { way.parts.get(part) else 0 }

// How many of a part these ways take between them.
pub spec fn used(taken: [Way], part: Part) -> Int { taken.sum(way => way.parts.get(part) else 0) }

// Whether the customer has sent each of its replies, and enough is free of each of its parts.
pub spec fn Way.is_covered(self, replies: Set<Reply>, free: pure fn(Part) -> Int) -> Bool {
  (every reply in @replies { replies.has(reply) })
    and (every part, count in @parts { count <= free(part) })
}

// Whether the customer has sent each of its replies, so that only parts can be lacking.
pub fn Way.is_answered(self, replies: Set<Reply>) -> Bool {
  claim result == every reply in @replies { replies.has(reply) }

  replies.has_all(@replies)
}

// `free` says how many of a part may be taken.
pub fn Way.is_met(self, replies: Set<Reply>, free: pure fn(Part) -> Int) -> Bool {
  claim result == @is_covered(replies, free)

  @replies.all(reply => replies.has(reply)) and @parts.all((part, count) => count <= free(part))
}

// The way that a job with this condition should take: the first that's covered.
pub spec fn Condition.choice(self, replies: Set<Reply>, free: pure fn(Part) -> Int) -> Way? {
  claim if result is some(chosen) {
    any way in @ways { identical(way, chosen) and way.is_covered(replies, free) }
  } else {
    every way in @ways { not way.is_covered(replies, free) }
  }

  @ways[try @ways.find_where(way => way.is_covered(replies, free))]
}

pub fn Condition.first_met(self, replies: Set<Reply>, free: pure fn(Part) -> Int) -> read Way? {
  claim identical(result, @choice(replies, free))

  @ways.first_where(way => way.is_met(replies, free))
}

pub fn Condition.parts(self) -> Set<Part> {
  claim every way in @ways {
    every part, _ in way.parts { result.has(part) }
  }

  Set.of(@ways.flat_map(way => way.parts.keys()))
}

pub spec fn Condition.names(self, reply: Reply) -> Bool {
  opaque
  any way in @ways { way.replies.has(reply) }
}

// Those of these replies that it names, in any of its ways.
pub fn Condition.named_among(self, replies: Set<Reply>) -> Set<Reply> {
  claim every reply: Reply { result.has(reply) == (replies.has(reply) and @names(reply)) }

  var named = Set<Reply>()
  for way in @ways {
    for reply in way.replies {
      if replies.has(reply) { named.add(reply) }
    }
  }

  named
}

// ## Parsing

// The ways of meeting some of a condition.
type Parsed { ways: List<Way>, term: ProofOnly<Term> }
  claim are_ways_of(@ways, @term.readings())

spec fn Parsed.was_read(self, text: [u8], rest: [u8]) -> Bool {
  @term.is_well_formed() and unspaced(text) == @term.written() + unspaced(rest)
}

pub fn parse_condition(text: Str) -> Condition {
  claim if succeeds {
    any term: Term {
      term.written() == unspaced(text)
        and term.is_well_formed()
        and are_ways_of(result.ways, term.readings())
    }
  }

  if text.count("&") + text.count("|") >= max_terms { fail Rejection.too_complex }

  var input = scan.new(text)
  parsed = parse_group(edit input) catch TooDeep(_) { fail Rejection.too_complex }
  if next_symbol(edit input) is not none { fail Rejection.bad_condition }
  Condition { text: text.words().list().join("").lower_ascii(), ways: parsed.ways }
}

// A group uses only one operator. If `&` bound tighter, `screen & a | b & @approved` would be
// accepted, and could wake a job without its approval.
fn parse_group(edit input: scan.Scanner) -> Parsed {
  max_depth 32
  claim if succeeds { result.was_read(old input.rest, input.rest) }

  var parsed = parse_term(edit input)
  if next_symbol(edit input) == '&' {
    while eat_symbol(edit input, "&") {
      invariant parsed.was_read(old input.rest, input.rest) and parsed.term is not :either(_, _)

      parsed = both(parsed, parse_term(edit input))
    }
  } else {
    while eat_symbol(edit input, "|") {
      invariant parsed.was_read(old input.rest, input.rest) and parsed.term is not :both(_, _)

      parsed = either(parsed, parse_term(edit input))
    }
  }

  if next_symbol(edit input) is some('&' | '|') { fail Rejection.ambiguous }
  parsed
}

fn parse_term(edit input: scan.Scanner) -> Parsed {
  claim if succeeds {
    result.was_read(old input.rest, input.rest) and result.term.is_single()
  }

  if eat_symbol(edit input, "(") {
    inner = parse_group(edit input)
    if not eat_symbol(edit input, ")") { fail Rejection.bad_condition }
    return Parsed { ways: inner.ways, term: proof_only(:group(inner.term)) }
  }

  _ = next_symbol(edit input)
  word = input.eat_until_one_of(term_ends)
  item = parse_word(word)
  Parsed { term: proof_only(:word(word, item)), ways: [item] }
}

// The scanner's own calls for tokens also skip comments, which a proof can't tell that it hasn't
// got.
fn next_symbol(edit input: scan.Scanner) -> u8? {
  claim unspaced(input.rest) == unspaced(old input.rest)
  claim result == input.rest.get(0)

  input.skip_while(spaces)
  input.peek_byte()
}

fn eat_symbol(edit input: scan.Scanner, symbol: Str) -> Bool {
  claim unspaced(old input.rest)
    == (if result { unspaced(symbol) } else { [] }) + unspaced(input.rest)

  _ = next_symbol(edit input)
  input.eat(symbol)
}

fn parse_word(word: Str) -> Way {
  // A word names one reply or one kind of part.
  claim if succeeds {
    (result.replies.size, result.parts.size) == if word.starts_with("@") { (1, 0) } else { (0, 1) }
  }

  if word.is_empty() { fail Rejection.bad_condition }
  if word.strip_prefix("@") is some(name) { return Way { replies: Set.of([parse_name(name)]) } }
  Way { parts: Map.of_pairs([parse_item(word)]) }
}

fn either(first: Parsed, second: Parsed) -> Parsed {
  claim if succeeds { identical(result.term, :either(first.term, second.term)) }

  if first.ways.size + second.ways.size > max_ways { fail Rejection.too_complex }
  Parsed { ways: first.ways + second.ways, term: proof_only(:either(first.term, second.term)) }
}

fn both(first: Parsed, second: Parsed) -> Parsed {
  claim if succeeds { identical(result.term, :both(first.term, second.term)) }

  if first.ways.size * second.ways.size > max_ways { fail Rejection.too_complex }

  spec lefts = first.term.readings()
  spec rights = second.term.readings()
  var ways = List<Way>()
  for i, left in first.ways {
    invariant are_ways_of(ways, pairings(lefts[..i], rights))

    for j, right in second.ways {
      invariant are_ways_of(
        ways,
        pairings(lefts[..i], rights) + rights[..j].map(it => lefts[i] + it),
      )

      way = left.plus(right)
      prove way.is_sum_of(lefts[i] + rights[j])
      ways.push(way)
    }
  }

  Parsed { ways, term: proof_only(:both(first.term, second.term)) }
}

fn Way.plus(self, other: Way) -> Way {
  claim if succeeds {
    (every part: Part {
      (result.parts.get(part) else 0) == (@parts.get(part) else 0) + (other.parts.get(part) else 0)
    })
      and every reply: Reply {
        result.replies.has(reply) == (@replies.has(reply) or other.replies.has(reply))
      }
  }

  var way = Way { parts: @parts, replies: @replies.union(other.replies) }
  for part, count in other.parts { add_item(edit way.parts, part, count) }
  way
}
