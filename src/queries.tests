import ./helpers { TestShop }

test "a job's line says when it last changed" {
  var shop = TestShop {}
  shop.send_all("ann", ["ADD t1 phone,  no sound"])
  shop.now += 90.5s
  shop.send_all("ann", ["TAKE"])
  shop.now += 1h
  shop.send_all("ann", ["TAKE"])
  expect run(shop.shop, :show("t1"))
    == "OK 1\nt1 taken since=1970-01-01T00:01:30.500Z technician=ann -- phone,  no sound"
}

test "jobs are listed by status, oldest first" {
  var shop = TestShop {}
  shop.send_all("ann", ["ADD z a", "ADD y b", "ADD x c", "TAKE y", "CANCEL x"])
  expect shop.send("desk", "JOBS") == "OK 2\nz ready -- a\ny taken technician=ann -- b"
  expect shop.send("desk", "JOBS ready") == "OK 1\nz ready -- a"
  expect shop.send("desk", "JOBS Canceled") == "OK 1\nx canceled -- c"
  expect shop.send("desk", "JOBS done") == "OK 0"
  expect shop.send("desk", "JOBS lost") == "ERR bad_status"
  expect shop.send("desk", "SHOW w") == "ERR no_such_job"
}

test "a long list of jobs comes in pages" {
  var shop = TestShop {}
  for i in 1..=101 { shop.send_all("desk", ["ADD t{i} phone"]) }
  status = each("open", "ready")
  first = shop.send("desk", "JOBS {status}")
  expect first.starts_with("OK 100\nt1 ") and first.ends_with("\nt100 ready -- phone")
  expect shop.send("desk", "JOBS {status} t100") == "OK 1\nt101 ready -- phone"
}

test "a parked job is unanswered until it has every reply of one of its ways" {
  var shop = TestShop {}
  shop.park_new("ann", "z", "(fan & @x & @y) | (lens & @z)")
  shop.park_new("ann", "y", "fan | @x")
  shop.park_new("ann", "x", "@x")
  shop.send_all("ann", ["ADD w phone", "REPLY z x"])
  z = shop.send("desk", "SHOW z").trim_prefix("OK 1\n")
  x = "x parked technician=ann needs=@x missing=@x -- phone"
  expect shop.send("desk", "JOBS Unanswered") == "OK 2\n{z}\n{x}"
  expect shop.send("desk", "JOBS unanswered y") == "OK 1\n{x}"
  expect shop.send("desk", "JOBS unanswered v") == "ERR no_such_job"

  shop.send_all("ann", [each("REPLY z y", "REPLY z z", "PARK z fan & @x", "CANCEL z")])
  expect shop.send("desk", "JOBS unanswered") == "OK 1\n{x}"
}

test "a page of unanswered jobs is full, however many others lie between them" {
  var shop = TestShop {}
  for i in 1..=202 {
    shop.park_new("ann", "t{i}", if i % 2 == 0 { "@approved" } else { "fan" })
  }

  first = shop.send("desk", "JOBS unanswered").lines()
  expect first[0] == "OK 100" and first[1].starts_with("t2 ") and first[100].starts_with("t200 ")
  expect shop.send("desk", "JOBS unanswered t200").starts_with("OK 1\nt202 ")
}

test "a parked job shows the fewest things that would wake it" {
  var shop = TestShop {}
  shop.park_new("ann", "t1", "4*screw & (a | b) & @ok")
  prefix = "OK 1\nt1 parked technician=ann needs=4*screw&(a|b)&@ok"
  expect shop.send("desk", "JOBS parked") == "{prefix} missing=4*screw,a,@ok -- phone"
  shop.send_all("desk", ["DELIVER n1 screw b"])
  expect shop.send("desk", "JOBS parked") == "{prefix} missing=3*screw,@ok -- phone"
}

test "a long list of parts comes in pages, by name" {
  var shop = TestShop {}
  parts = List.filled_by(201, i => "p{i.zero_pad(3)}")
  shop.send_all("desk", ["DELIVER n1 {parts.reversed().join(" ")}"])

  lines = parts.map(part => "{part} free=1 reserved=0")
  expect shop.send("desk", "STOCK") == "OK 100\n{lines[..100].join("\n")}"
  expect shop.send("desk", "STOCK p099") == "OK 100\n{lines[100..200].join("\n")}"
  expect shop.send("desk", "STOCK p199") == "OK 1\n{lines[200]}"
  expect shop.send("desk", "STOCK p200") == "OK 0"

  // A page can start after a name that isn't in stock.
  expect shop.send("desk", "STOCK p199x") == "OK 1\n{lines[200]}"
}
