import ./helpers { TestShop }

test "a job's parts are listed once it's answered, until they're ordered" {
  var shop = TestShop {}
  shop.park_new("ann", "r1", "screen & (bat-a | bat-b) & @approved")
  expect shop.send("ann", "SHOPPING") == "OK 0"
  expect shop.send("ann", "JOBS unanswered").starts_with("OK 1\nr1 parked ")

  shop.send_all("ann", ["REPLY r1 approved"])
  expect shop.send("ann", "JOBS unanswered") == "OK 0"
  expect shop.send("ann", "SHOPPING") == "OK 2\nbat-a quantity=1\nscreen quantity=1"

  expect shop.send("ann", "ORDER po1 screen bat-b") == "OK"
  expect shop.send("ann", "SHOPPING") == "OK 0"
  expect shop.send("ann", "STOCK")
    == "OK 2\nbat-b free=0 reserved=0 ordered=1\nscreen free=0 reserved=0 ordered=1"
  expect shop.send("ann", "JOBS parked").ends_with(" missing=screen,bat-a -- phone")
  expect shop.send("ann", "RECEIVE n1 po1 screen bat-b") == "OK 1\nr1 woken technician=ann"
  expect shop.send("ann", "ORDERS") == "OK 0"
}

test "a part that's dropped from its order goes back on the list" {
  var shop = TestShop {}
  shop.park_new("ann", "r1", "2*fan")
  shop.send_all("ann", ["ORDER po1 fan cable"])
  expect shop.send("ann", "SHOPPING") == "OK 1\nfan quantity=1"
  expect shop.send("ann", "ADVISE") == "OK 1\nfan quantity=2 wakes=1 ordered=1"
  expect shop.send("ann", "WITHDRAW w1 fan") == "ERR short"
  expect shop.send("ann", "DROP po1 fan") == "OK"
  expect shop.send("ann", "SHOPPING") == "OK 1\nfan quantity=2"
}

test "a part goes back on the list if another job takes it" {
  var shop = TestShop {}
  shop.park_new("ann", "a", "screen & battery")
  shop.send_all("ann", ["ORDER po1 screen battery"])
  expect shop.send("ann", "RECEIVE n1 po1 screen") == "OK 0"
  expect shop.send("ann", "SHOPPING") == "OK 0"

  shop.park_new("ann", "b", "screen")
  expect shop.shop.job("b").stage() == :woken
  expect shop.send("ann", "SHOPPING") == "OK 1\nscreen quantity=1"
}

test "a job takes the way that lacks the fewest units, and an unanswered one takes nothing" {
  var shop = TestShop {}
  shop.send_all("ann", ["DELIVER n1 screen"])
  shop.park_new("ann", "a", "(screen & @approved) | @declined")
  shop.park_new("ann", "b", "screen & (3*clip | (frame & glue))")
  expect shop.send("ann", "SHOPPING") == "OK 2\nframe quantity=1\nglue quantity=1"
  expect shop.send("ann", "JOBS unanswered").starts_with("OK 1\na parked ")
  expect shop.send("ann", "JOBS unanswered a") == "OK 0"

  shop.park_new("ann", "c", "screen & glue")
  expect shop.send("ann", "SHOPPING")
    == "OK 3\nframe quantity=1\nglue quantity=2\nscreen quantity=1"
  expect shop.send("ann", "SHOPPING frame") == "OK 2\nglue quantity=2\nscreen quantity=1"
}

test "a part is listed again if an older job would take the first" {
  var shop = TestShop {}
  shop.send_all("ann", ["DELIVER n1 bat-b"])
  shop.park_new("ann", "a", "screen & (bat-a | bat-b)")
  expect shop.send("ann", "SHOPPING") == "OK 1\nscreen quantity=1"
  shop.park_new("ann", "b", "bat-a")
  expect shop.send("ann", "SHOPPING") == "OK 2\nbat-a quantity=2\nscreen quantity=1"

  shop.send_all("ann", ["ORDER po1 2*bat-a screen"])
  expect shop.send("ann", "SHOPPING") == "OK 0"
  expect shop.send("ann", "RECEIVE n2 po1 2*bat-a screen")
    == "OK 2\na woken technician=ann\nb woken technician=ann"
  expect shop.shop.shelf.free("bat-b") == 1
}

test "a part that one way names twice counts twice in the advice, the list and the stock" {
  var shop = TestShop {}
  shop.send_all("ann", ["DELIVER n1 clip"])
  shop.park_new("ann", "a", "(clip | glue) & (clip | tape)")
  shop.park_new("ann", "b", "clip & tape")
  shop.send_all("ann", ["ORDER po1 tape"])
  expect shop.send("ann", "ADVISE")
    == "OK 3\nclip quantity=1 wakes=1\nglue quantity=1 wakes=1\ntape quantity=1 wakes=1 ordered=1"
  expect shop.send("ann", "SHOPPING") == "OK 2\nclip quantity=2\ntape quantity=1"
  expect shop.send("ann", "RECEIVE n2 po1 2*tape 2*clip")
    == "OK 2\na woken technician=ann\nb woken technician=ann"
  expect shop.send("ann", "STOCK") == "OK 2\nclip free=0 reserved=3\ntape free=1 reserved=1"
}

test "what an older job lacked doesn't count against a younger one's way" {
  var shop = TestShop {}
  shop.park_new("ann", "a", "9*fan")
  shop.park_new("ann", "b", "2*lens | fan")
  expect shop.send("ann", "SHOPPING") == "OK 1\nfan quantity=10"
}

test "a quantity may be more than one order can hold" {
  var shop = TestShop {}
  for ticket in ["a", "b"] { shop.park_new("ann", ticket, "10000*screw") }
  expect shop.send("ann", "SHOPPING") == "OK 1\nscrew quantity=20000"
  shop.send_all("ann", ["ORDER po1 10000*screw", "ORDER po2 10000*screw"])
  expect shop.send("ann", "SHOPPING") == "OK 0"
}

test "a long shopping list comes in pages, by name" {
  var shop = TestShop {}
  parts = List.filled_by(101, i => "p{i.zero_pad(3)}")
  for part in parts.reversed() { shop.park_new("ann", part, part) }

  lines = parts.map(part => "{part} quantity=1")
  expect shop.send("ann", "SHOPPING") == "OK 100\n{lines[..100].join("\n")}"
  expect shop.send("ann", "SHOPPING P099") == "OK 1\n{lines[100]}"
  expect shop.send("ann", "SHOPPING p099x") == "OK 1\n{lines[100]}"
  expect shop.send("ann", "SHOPPING p100") == "OK 0"
}
