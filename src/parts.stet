// Lists of parts, as a delivery brings them or a job needs them.
import ./names { Part, parse_name }
import ./rejection { Rejection }

pub const max_count = 10_000

// How many of one part a request may name.
pub type Count = Int where 1 <= it <= max_count

pub type Parts = Map<Part, Count>

pub fn parse_count(word: Str) -> Count {
  Count.of(word.parse_digits(10) else fail Rejection.bad_count) else fail Rejection.bad_count
}

// Reads "screen" or "4*screw".
pub fn parse_item(word: Str) -> (Part, Count) {
  (first, name) = word.cut('*')
  (parse_name(name else return (parse_name(first), 1)), parse_count(first))
}

pub fn item_text(part: Part, count: Int) -> Text {
  if count == 1 { part } else { "{count}*{part}" }
}

// A part that's named twice is needed, or delivered, twice.
pub fn add_item(edit parts: Parts, part: Part, count: Count) {
  parts[part] = Count.of(count + (parts.get(part) else 0)) else fail Rejection.bad_count
}

// A short number has probably lost its star, as in "2 screen". A longer one is a part, like 18650.
fn is_bare_count(word: Str) -> Bool { word.size <= 4 and word.bytes.all(byte => byte.is_digit()) }

pub fn parse_parts(text: Str) -> Parts {
  var parts = Map<Part, Count>()
  for word in text.words() {
    if is_bare_count(word) { fail Rejection.bad_count }
    (part, count) = parse_item(word)
    add_item(edit parts, part, count)
  }

  parts
}

test "a list of parts adds up repeats" {
  expect parse_parts("Screen 4*screw screw").entry_list().map(it => item_text(it.key, it.value))
    == ["screen", "5*screw"]
}

expect parse_item("10000*screw") == ("screw", 10_000)
expect parse_item("10001*screw") fails :bad_count
expect parse_item("0*screw") fails :bad_count
expect parse_item("-1*screw") fails :bad_count
expect parse_item("2*") fails :bad_name
expect parse_parts("10000*screw screw") fails :bad_count
