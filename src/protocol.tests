fn parse_as_ann(line: Str) -> Request { parse(line, "ann") }

test "a command with too few arguments is rejected" {
  line = each(
    "HELLO",
    "ADD",
    "ADD t1",
    "RELEASE",
    "PARK t1",
    "RETURN t1",
    "DONE",
    "CANCEL",
    "REPLY t1",
    "REPLY t1 @",
    "DELIVER n1",
    "WITHDRAW w1",
    "SHOW",
    "ORDER po1",
    "DROP",
    "RECEIVE n1",
    "RECEIVE n1 po1",
    "SCRAP s1",
    "SCRAP s1 t1",
  )
  expect parse_as_ann(line) fails :bad_arguments
}

// Ignoring the rest would confirm a request that was only partly carried out.
test "a command with too many arguments is rejected" {
  line = each(
    "HELLO ann lee",
    "TAKE t1 t2",
    "WAIT t1",
    "RELEASE t1 t2",
    "DONE t1 t2",
    "CANCEL t1 t2",
    "REPLY t1 not approved",
    "SHOW t1 t2",
    "JOBS open t1 t2",
    "JOBS unanswered t1 t2",
    "STOCK a b",
    "ORDERS po1 po2",
    "SHOPPING a b",
    "DROP po1 fan cable",
  )
  expect parse_as_ann(line) fails :bad_arguments
}

test "a technician's commands need HELLO first" {
  line = each("TAKE", "WAIT", "RELEASE t1", "PARK t1 a", "RETURN t1 a", "DONE t1")
  expect parse(line, none) fails :no_hello
  expect parse_as_ann(line) succeeds
}

test "a malformed command from a connection without HELLO gets the first error that's found" {
  for line in ["PARK a", "WAIT a"] { expect parse(line, none) fails :bad_arguments }
  for line in ["DONE", "PARK a fan &", "RETURN a 2 screen"] {
    expect parse(line, none) fails :no_hello
  }

  expect parse("SCRAP s1 a 2 screen", none) fails :bad_count
}

test "anyone may deal with orders" {
  expect parse(
    each("ORDER po1 a", "RECEIVE n1 po1 a", "DROP po1", "ORDERS", "SHOPPING"),
    none,
  ) succeeds
}

fn parts_in(line: Str) -> Parts {
  :command(command) = parse_as_ann(line) else panic("that isn't a command")
  match command {
    :deliver(_, _, parts) | :withdraw(_, parts) | :order(_, parts) => parts
    :put_back(_, _, parts) | :scrap(_, _, _, parts) => parts
    else => panic("that command has no parts")
  }
}

test "extra spaces before a list of parts are ignored" {
  verb = each("DELIVER", "WITHDRAW")
  expect parse_as_ann("{verb} n1  a b") == parse_as_ann("{verb} n1 a b")
}

// 10000 is left out, since a word of five digits is a part's name.
type ShortCount = Int where 1 <= it <= 9_999
type Counts = List<ShortCount> where 1 <= it.size <= 5

test "a list of parts is read as it was meant, or refused if it has lost a star" (counts: Counts) {
  start = each("DELIVER 1", "RECEIVE 1 2", "WITHDRAW 1", "ORDER 1", "RETURN 1", "SCRAP 1 2")
  names: List<Part> = ["screen", "555", "18650", "2a", "1.5"]
  words = List.filled_by(counts.size, i => "{counts[i]}*{names[i]}")
  expect parts_in("{start} {words.join(" ")}").map((name, count) => "{count}*{name}") == words

  for i, word in words {
    var typed = copy words
    typed[i] = word.replace("*", " ")
    expect parts_in("{start} {typed.join(" ")}") fails :bad_count
  }
}

expect parse("ADD t1 caf".bytes + [0xe9], none) fails :unknown_command
expect parse("ADVISE", none) == :query(:advise(10_000))
