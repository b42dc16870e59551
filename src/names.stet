// The words that clients choose. Each one's form is part of its type, so it's checked where it's
// read from a request or from the disk.
import ./rejection { Rejection }

// A name is kept in lower case, so that "Screen" on a delivery matches "screen" in a condition.
pub type Name = Text where is_name(it)

pub type Ticket = Name  // The label on a device, which names its job.
pub type Technician = Name
pub type Part = Name
pub type Reply = Name      // What a customer has said, such as "approved".
pub type Note = Name       // The reference on a delivery, a withdrawal or a write-off.
pub type OrderName = Name  // The reference on an order.

pub type Description = Text where is_description(it)

fn is_name(text: Str) -> Bool {
  1 <= text.size <= 64
    and text.bytes.all(byte => byte is 'a'..='z' | '0'..='9' | '-' | '_' | '.' | '/' | '#')
}

// Other people's terminals show a description, so it can't have control characters.
fn is_description(text: Str) -> Bool {
  1 <= text.size <= 500 and not text.chars.any(char => char.is_unsafe_to_print())
}

pub fn parse_name(word: Str) -> Name { Name.of(word.lower_ascii()) else fail Rejection.bad_name }

pub fn parse_description(text: Str) -> Description {
  Description.of(text) else fail Rejection.bad_description
}

expect parse_name("R-1042/b") == "r-1042/b"
expect parse_name("x".repeat(64)).size == 64
expect parse_name("x".repeat(65)) fails :bad_name
expect parse_name("a,b") fails :bad_name
expect parse_description("Zoë's phone") == "Zoë's phone"
expect parse_description("one\rtwo") fails :bad_description
