// What a parked job is waiting for, such as `screen & (battery-a | battery-b) & @approved`.
//
// A condition is multiplied out into the ways of meeting it. Testing its terms one by one wouldn't
// do, since in `(a | b) & (a | c)` a single `a` would then count twice.
part meaning

import scan
import ./names { Part, Reply, parse_name }
import ./parts { Parts, add_item, parse_item }
import ./rejection { Rejection }

const max_terms = 16
const max_ways = 64

const term_ends = ascii_set("&|() \t\r")

// One way to meet a condition. All of it is needed.
pub data Way { parts: Parts = Map(), replies: Set<Reply> = Set() }

pub data Condition {
  text: Text,       // as it was written, in lower case and without spaces
  ways: List<Way>,  // in order of preference, which is the order in which choices were written
}

// Whether the customer has sent each of its replies, and enough is free of each of its parts.
pub spec fn Way.is_covered(self, replies: Set<Reply>, free: pure fn(Part) -> Int) -> Bool {
  (every reply in @replies { replies.has(reply) })
    and (every part, count in @parts { count <= free(part) })
}

// `free` says how many of a part may be taken.
pub fn Way.is_met(self, replies: Set<Reply>, free: pure fn(Part) -> Int) -> Bool {
  claim result == @is_covered(replies, free)

  @replies.all(reply => replies.has(reply)) and @parts.all((part, count) => count <= free(part))
}

// The way that a job with this condition should take: the first that's covered.
pub spec fn Condition.choice(self, replies: Set<Reply>, free: pure fn(Part) -> Int) -> Way? {
  @ways[try @ways.find_where(way => way.is_covered(replies, free))]
}

pub fn Condition.first_met(self, replies: Set<Reply>, free: pure fn(Part) -> Int) -> read Way? {
  claim identical(result, @choice(replies, free))

  @ways.first_where(way => way.is_met(replies, free))
}

pub fn Condition.parts(self) -> Set<Part> {
  claim every way in @ways {
    every part, _ in way.parts { result.has(part) }
  }

  Set.of(@ways.flat_map(way => way.parts.keys()))
}

// ## Parsing

// The ways of meeting some of a condition.
type Parsed { ways: List<Way>, term: ProofOnly<Term> }
  claim are_ways_of(@ways, @term.readings())

pub fn parse_condition(text: Str) -> Condition {
  if text.count("&") + text.count("|") >= max_terms { fail Rejection.too_complex }

  var input = scan.new(text)
  parsed = parse_group(edit input) catch TooDeep(_) { fail Rejection.too_complex }
  if input.skip_to_token() is not none { fail Rejection.bad_condition }
  Condition { text: text.words().list().join("").lower_ascii(), ways: parsed.ways }
}

// A group uses only one operator. If `&` bound tighter, `screen & a | b & @approved` would be
// accepted, and could wake a job without its approval.
fn parse_group(edit input: scan.Scanner) -> Parsed {
  max_depth 32

  var parsed = parse_term(edit input)
  if input.skip_to_token() == '&' {
    while input.eat_token("&") { parsed = both(parsed, parse_term(edit input)) }
  } else {
    while input.eat_token("|") { parsed = either(parsed, parse_term(edit input)) }
  }

  if input.skip_to_token() is some('&' | '|') { fail Rejection.ambiguous }
  parsed
}

fn parse_term(edit input: scan.Scanner) -> Parsed {
  if input.eat_token("(") {
    inner = parse_group(edit input)
    if not input.eat_token(")") { fail Rejection.bad_condition }
    return Parsed { ways: inner.ways, term: proof_only(:group(inner.term)) }
  }

  _ = input.skip_to_token()
  word = input.eat_until_one_of(term_ends)
  item = parse_word(word)
  Parsed { term: proof_only(:word(word, item)), ways: [item] }
}

fn parse_word(word: Str) -> Way {
  if word.is_empty() { fail Rejection.bad_condition }
  if word.strip_prefix("@") is some(name) { return Way { replies: Set.of([parse_name(name)]) } }
  Way { parts: Map.of_pairs([parse_item(word)]) }
}

fn either(first: Parsed, second: Parsed) -> Parsed {
  claim if succeeds { identical(result.term, :either(first.term, second.term)) }

  if first.ways.size + second.ways.size > max_ways { fail Rejection.too_complex }
  Parsed { ways: first.ways + second.ways, term: proof_only(:either(first.term, second.term)) }
}

fn both(first: Parsed, second: Parsed) -> Parsed {
  claim if succeeds { identical(result.term, :both(first.term, second.term)) }

  if first.ways.size * second.ways.size > max_ways { fail Rejection.too_complex }

  spec lefts = first.term.readings()
  spec rights = second.term.readings()
  var ways = List<Way>()
  for i, left in first.ways {
    invariant are_ways_of(ways, pairings(lefts[..i], rights))

    for j, right in second.ways {
      invariant are_ways_of(
        ways,
        pairings(lefts[..i], rights) + rights[..j].map(it => lefts[i] + it),
      )

      way = left.plus(right)
      prove way.is_sum_of(lefts[i] + rights[j])
      ways.push(way)
    }
  }

  Parsed { ways, term: proof_only(:both(first.term, second.term)) }
}

fn Way.plus(self, other: Way) -> Way {
  claim if succeeds {
    (every part: Part {
      (result.parts.get(part) else 0) == (@parts.get(part) else 0) + (other.parts.get(part) else 0)
    })
      and every reply: Reply {
        result.replies.has(reply) == (@replies.has(reply) or other.replies.has(reply))
      }
  }

  var way = Way { parts: @parts, replies: @replies.union(other.replies) }
  for part, count in other.parts { add_item(edit way.parts, part, count) }
  way
}
