fn parse_as_ann(line: Str) -> Request { parse(line, "ann") }

test "a command with too few arguments is rejected" {
  line = each(
    "HELLO",
    "ADD",
    "ADD t1",
    "RELEASE",
    "PARK t1",
    "RETURN t1",
    "DONE",
    "CANCEL",
    "REPLY t1",
    "REPLY t1 @",
    "DELIVER n1",
    "WITHDRAW w1",
    "SHOW",
    "ORDER po1",
    "DROP",
    "RECEIVE n1",
    "RECEIVE n1 po1",
    "SCRAP s1",
    "SCRAP s1 t1",
  )
  expect parse_as_ann(line) fails :bad_arguments
}

// Ignoring the rest would confirm a request that was only partly carried out.
test "a command with too many arguments is rejected" {
  line = each(
    "HELLO ann lee",
    "TAKE t1 t2",
    "WAIT t1",
    "RELEASE t1 t2",
    "DONE t1 t2",
    "CANCEL t1 t2",
    "REPLY t1 not approved",
    "SHOW t1 t2",
    "JOBS open t1 t2",
    "JOBS unanswered t1 t2",
    "STOCK a b",
    "ORDERS po1 po2",
    "SHOPPING a b",
    "DROP po1 fan cable",
  )
  expect parse_as_ann(line) fails :bad_arguments
}

test "a technician's commands need HELLO first" {
  line = each("TAKE", "WAIT", "RELEASE t1", "PARK t1 a", "RETURN t1 a", "DONE t1")
  expect parse(line, none) fails :no_hello
  expect parse_as_ann(line) succeeds
}

test "anyone may deal with orders" {
  expect parse(
    each("ORDER po1 a", "RECEIVE n1 po1 a", "DROP po1", "ORDERS", "SHOPPING"),
    none,
  ) succeeds
}

expect parse("ADD t1 caf".bytes + [0xe9], none) fails :unknown_command
expect parse("ADVISE", none) == :query(:advise(10_000))
