import ./helpers { TestShop }
import ./queries

// ## Ordering

test "a part that's only on order is listed, but can't be taken" {
  var shop = TestShop {}
  shop.park_new("ann", "r1", "2*fan")
  expect shop.send("ann", "ORDER po1 fan cable") == "OK"
  expect shop.send("ann", "ORDER po2 2*fan") == "OK"
  expect shop.send("ann", "STOCK")
    == "OK 2\ncable free=0 reserved=0 ordered=1\nfan free=0 reserved=0 ordered=3"
  expect shop.send("ann", "ADVISE") == "OK 1\nfan quantity=2 wakes=1 ordered=3"
  expect shop.send("ann", "WITHDRAW w1 fan") == "ERR short"
  expect shop.send("ann", "PARK r1 2*fan")
    == "OK 1\nr1 parked technician=ann needs=2*fan missing=2*fan -- phone"
}

test "an order leaves the stock alone, and a delivery leaves the order alone" {
  var shop = TestShop {}
  shop.park_new("ann", "r1", "fan")
  shop.send_all("ann", ["DELIVER n1 2*fan", "ORDER po1 5*fan", "DELIVER po1 fan"])
  expect shop.send("ann", "STOCK") == "OK 1\nfan free=2 reserved=1 ordered=5"
  expect shop.send("ann", "ORDERS") == "OK 1\npo1 owed=5*fan"
}

test "an order's line says when it was placed, and has its parts by name" {
  var shop = TestShop {}
  shop.now += 90.5s
  shop.send_all("ann", ["ORDER PO1 2*screen fan"])
  expect queries.run(shop.shop, :orders(none))
    == "OK 1\npo1 since=1970-01-01T00:01:30.500Z owed=fan,2*screen"
}

test "an order that's sent again isn't counted twice" {
  var shop = TestShop {}
  shop.send_all("ann", ["ORDER po1 fan 2*screw"])
  expect shop.send("ann", "ORDER po1 SCREW screw fan") == "ERR duplicate"
  parts = each("2*screw", "fan screw", "fan 2*screw cable")
  expect shop.send("ann", "ORDER po1 {parts}") == "ERR conflict"
  expect shop.send("ann", "ORDERS") == "OK 1\npo1 owed=fan,2*screw"
}

test "a long list of orders comes in pages, oldest first" {
  var shop = TestShop {}
  for i in 0..101 { shop.send_all("ann", ["ORDER po{999 - i} fan"]) }
  lines = List.filled_by(101, i => "po{999 - i} owed=fan")
  expect shop.send("ann", "ORDERS") == "OK 100\n{lines[..100].join("\n")}"
  expect shop.send("ann", "ORDERS po900") == "OK 1\npo899 owed=fan"
  expect shop.send("ann", "ORDERS po899") == "OK 0"
  expect shop.send("ann", "ORDERS po9") == "ERR no_such_order"
}

// ## Dropping

test "an order can be dropped a part at a time, and its parts stay listed" {
  var shop = TestShop {}
  shop.send_all("ann", ["ORDER po1 fan cable"])
  expect shop.send("ann", "DROP po1 fan") == "OK"
  expect shop.send("ann", "DROP po1 fan") == "ERR short"
  expect shop.send("ann", "ORDERS") == "OK 1\npo1 owed=cable"

  rest = each("DROP po1", "DROP po1 cable")
  expect shop.send("ann", rest) == "OK"
  expect shop.send("ann", rest) == "ERR order_closed"
  expect shop.send("ann", "DROP po9 fan") == "ERR no_such_order"
  expect shop.send("ann", "ORDERS") == "OK 0"
  expect shop.send("ann", "STOCK") == "OK 2\ncable free=0 reserved=0\nfan free=0 reserved=0"
}

test "dropping gives up every unit, and leaves other orders alone" {
  var shop = TestShop {}
  shop.send_all("ann", ["ORDER po1 3*fan 2*cable lens", "ORDER po2 fan", "DROP po1 fan"])
  expect shop.send("ann", "ORDERS") == "OK 2\npo1 owed=2*cable,lens\npo2 owed=fan"
  expect shop.send("ann", "DROP po1 1*cable") == "ERR bad_name"

  shop.send_all("ann", ["DROP po1"])
  expect shop.send("ann", "ORDERS po1") == "OK 1\npo2 owed=fan"
  expect shop.send("ann", "STOCK")
    == "OK 3\ncable free=0 reserved=0\nfan free=0 reserved=0 ordered=1\nlens free=0 reserved=0"
}

test "a repeat goes by what was first ordered, and not by what's still owed" {
  var shop = TestShop {}
  shop.send_all("ann", ["ORDER po1 fan cable", each("DROP po1 fan", "DROP po1")])
  expect shop.send("ann", "ORDER po1 cable fan") == "ERR duplicate"
  expect shop.send("ann", "ORDER po1 cable") == "ERR conflict"
}

// ## Receiving

test "parts that are received wake jobs, and close their order once all have come" {
  var shop = TestShop {}
  shop.park_new("ann", "r1", "screen & (bat-a | bat-b)")
  shop.send_all("ann", ["ORDER po1 screen bat-b"])
  expect shop.send("ann", "RECEIVE n1 po1 screen") == "OK 0"
  expect shop.send("ann", "ORDERS") == "OK 1\npo1 owed=bat-b"
  expect shop.send("ann", "RECEIVE n2 po1 bat-b") == "OK 1\nr1 woken technician=ann"
  expect shop.send("ann", "ORDERS") == "OK 0"
  expect shop.send("ann", "DROP po1") == "ERR order_closed"
}

test "a receipt is a repeat only of the same command, order and totals" {
  var shop = TestShop {}
  shop.send_all("ann", ["ORDER po1 9*fan", "ORDER po2 9*fan"])
  shop.send_all("ann", ["RECEIVE n1 po1 2*fan", "DELIVER n2 2*fan", "WITHDRAW w1 2*fan"])
  expect shop.send("ann", "RECEIVE N1 PO1 fan fan") == "ERR duplicate"
  for line in [
    "RECEIVE n1 po2 2*fan",
    "RECEIVE n1 po1 fan",
    "RECEIVE n2 po1 2*fan",
    "RECEIVE w1 po1 2*fan",
    "WITHDRAW n1 2*fan",
  ] {
    expect shop.send("ann", line) == "ERR conflict"
  }

  expect shop.send("ann", "ORDERS") == "OK 2\npo1 owed=7*fan\npo2 owed=9*fan"
}
