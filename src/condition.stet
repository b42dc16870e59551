// What a parked job is waiting for, such as `screen & (battery-a | battery-b) & @approved`.
//
// A condition is multiplied out into the ways of meeting it. Testing its terms one by one wouldn't
// do, since in `(a | b) & (a | c)` a single `a` would then count twice.
import scan
import ./names { Part, Reply, parse_name }
import ./parts { Parts, add_item, parse_item }
import ./rejection { Rejection }

const max_terms = 16
const max_ways = 64

const term_ends = ascii_set("&|() \t\r")

// One way to meet a condition. All of it is needed.
pub data Way { parts: Parts = Map(), replies: Set<Reply> = Set() }

pub data Condition {
  text: Text,       // as it was written, in lower case and without spaces
  ways: List<Way>,  // in order of preference, which is the order in which choices were written
}

// Whether the customer has sent each of its replies, and enough is free of each of its parts.
pub spec fn Way.is_covered(self, replies: Set<Reply>, free: pure fn(Part) -> Int) -> Bool {
  (every reply in @replies { replies.has(reply) })
    and (every part, count in @parts { count <= free(part) })
}

// `free` says how many of a part may be taken.
pub fn Way.is_met(self, replies: Set<Reply>, free: pure fn(Part) -> Int) -> Bool {
  claim result == @is_covered(replies, free)

  @replies.all(reply => replies.has(reply)) and @parts.all((part, count) => count <= free(part))
}

// The way that a job with this condition should take: the first that's covered.
pub spec fn Condition.choice(self, replies: Set<Reply>, free: pure fn(Part) -> Int) -> Way? {
  @ways[try @ways.find_where(way => way.is_covered(replies, free))]
}

pub fn Condition.first_met(self, replies: Set<Reply>, free: pure fn(Part) -> Int) -> read Way? {
  claim identical(result, @choice(replies, free))

  @ways.first_where(way => way.is_met(replies, free))
}

pub fn Condition.parts(self) -> Set<Part> {
  claim every way in @ways {
    every part, _ in way.parts { result.has(part) }
  }

  Set.of(@ways.flat_map(way => way.parts.keys()))
}

// ## Parsing

pub fn parse_condition(text: Str) -> Condition {
  if text.count("&") + text.count("|") >= max_terms { fail Rejection.too_complex }

  var input = scan.new(text)
  ways = parse_group(edit input) catch TooDeep(_) { fail Rejection.too_complex }
  if input.skip_to_token() is not none { fail Rejection.bad_condition }
  Condition { text: text.words().list().join("").lower_ascii(), ways }
}

// A group uses only one operator. If `&` bound tighter, `screen & a | b & @approved` would be
// accepted, and could wake a job without its approval.
fn parse_group(edit input: scan.Scanner) -> List<Way> {
  max_depth 32

  var ways = parse_term(edit input)
  if input.skip_to_token() == '&' {
    while input.eat_token("&") { ways = both(ways, parse_term(edit input)) }
  } else {
    while input.eat_token("|") { ways = either(ways, parse_term(edit input)) }
  }

  if input.skip_to_token() is some('&' | '|') { fail Rejection.ambiguous }
  ways
}

fn parse_term(edit input: scan.Scanner) -> List<Way> {
  if input.eat_token("(") {
    ways = parse_group(edit input)
    if not input.eat_token(")") { fail Rejection.bad_condition }
    return ways
  }

  _ = input.skip_to_token()
  word = input.eat_until_one_of(term_ends)
  if word.is_empty() { fail Rejection.bad_condition }
  if word.strip_prefix("@") is some(name) { return [Way { replies: Set.of([parse_name(name)]) }] }
  [Way { parts: Map.of_pairs([parse_item(word)]) }]
}

fn either(first: [Way], second: [Way]) -> List<Way> {
  if first.size + second.size > max_ways { fail Rejection.too_complex }
  first + second
}

fn both(first: [Way], second: [Way]) -> List<Way> {
  if first.size * second.size > max_ways { fail Rejection.too_complex }

  var ways = List<Way>()
  for left in first {
    for right in second {
      var way = Way { parts: left.parts, replies: left.replies.union(right.replies) }
      for part, count in right.parts { add_item(edit way.parts, part, count) }
      ways.push(way)
    }
  }

  ways
}
