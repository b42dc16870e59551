import ./parts { item_text }

fn ways_of(text: Str) -> List<Text> {
  parse_condition(text).ways.map(way => {
    items = way.parts.map((part, count) => item_text(part, count))
    (items + way.replies.map(reply => "@{reply}")).join(" ")
  })
}

expect ways_of("screen & (battery-a | battery-b) & @approved")
  == ["screen battery-a @approved", "screen battery-b @approved"]

expect ways_of("(a | b) & (a | c)") == ["2*a", "a c", "b a", "b c"]
expect ways_of("(glass & 4*screw) | panel | @declined") == ["glass 4*screw", "panel", "@declined"]
expect ways_of("@yes & @yes") == ["@yes"]
expect parse_condition("( A |\tb ) & @OK").text == "(a|b)&@ok"

test "a malformed condition is rejected" {
  text = each("", "a &", "| a", "a b", "(a", "a)", "()", "a && b", "a (b)", "a and b")
  expect parse_condition(text) fails :bad_condition
}

expect parse_condition("a & b | c") fails :ambiguous
expect parse_condition("x & (a | b & c)") fails :ambiguous
expect parse_condition("@") fails :bad_name
expect parse_condition("écran") fails :bad_name
expect parse_condition("2*@yes") fails :bad_name
expect parse_condition("10000*a & a") fails :bad_count

test "a condition may have 16 terms and 64 ways, and no more" {
  expect parse_condition("a" + "&a".repeat(15)).ways.size == 1
  expect parse_condition("a" + "&a".repeat(16)) fails :too_complex

  six_choices = "(a|b)" + "&(a|b)".repeat(5)
  expect parse_condition(six_choices).ways.size == 64
  expect parse_condition("{six_choices}&(a|b)") fails :too_complex
  expect parse_condition("({six_choices})|a") fails :too_complex
  expect parse_condition("(".repeat(4_000)) fails :too_complex
}

type Token = left | right | ampersand | bar | part | reply | count

test "the text that's shown for a condition means the same as what was written" (tokens: [Token]) {
  words = tokens.map(token => ["(", ")", "&", "|", "A", "@b", "2*a"][Int(token)])
  condition = parse_condition(words.join(" ")) catch _ { return }
  expect parse_condition(condition.text) == condition
}

test "the first way that's met is chosen" {
  condition = parse_condition("(2*a | b | c) & @yes")
  expect condition.first_met(Set(), _ => 9) is none
  expect condition.first_met(Set.of(["yes"]), _ => 0) is none
  expect condition.first_met(Set.of(["yes"]), _ => 1)?.parts.keys() == ["b"]
  expect condition.first_met(Set.of(["yes"]), _ => 2)?.parts.keys() == ["a"]
}
