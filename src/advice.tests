import ./helpers { TestShop }

fn shop_with(stock: Str, conditions: [Text]) -> TestShop {
  var shop = TestShop {}
  shop.send_all("desk", ["DELIVER n1 {stock}"])
  for i, condition in conditions { shop.park_new("ann", "t{i}", condition) }
  shop
}

test "purchases are ranked by the jobs that they wake, and then by their size" {
  var shop = shop_with("screw", ["a | b", "b", "4*screw", "c & d", "e & @approved"])
  expect shop.send("desk", "ADVISE")
    == "OK 3\nb quantity=2 wakes=2\na quantity=1 wakes=1\nscrew quantity=3 wakes=1"
  expect shop.send("desk", "ADVISE 1") == "OK 2\na quantity=1 wakes=1\nb quantity=1 wakes=1"
  expect shop.send("desk", "ADVISE 0") == "ERR bad_count"
}

test "jobs that compete for another part aren't all counted" {
  var shop = shop_with("battery", ["screen & battery", "screen & battery", "screen & battery"])
  expect shop.send("desk", "ADVISE") == "OK 1\nscreen quantity=1 wakes=1"
}

test "a smaller order can wake more jobs than a large one" {
  var shop = shop_with("a b", ["5*screw & a & b", "screw & a", "screw & b"])
  expect shop.send("desk", "ADVISE") == "OK 1\nscrew quantity=2 wakes=2"
}

test "no purchase is suggested that's too large for one delivery" {
  var shop = shop_with("a", ["10000*screw", "10000*screw"])
  expect shop.send("desk", "ADVISE") == "OK 1\nscrew quantity=10000 wakes=1"
}

test "only the ten best purchases are listed" {
  var shop = shop_with("a", List.filled_by(11, i => "p{i}"))
  expect shop.send("desk", "ADVISE").starts_with("OK 10\n")
}
