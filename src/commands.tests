import ./helpers { TestShop, keep, lease }

// ## Adding jobs

test "a second device under a used ticket is a conflict, even once the job is closed" {
  var shop = TestShop {}
  expect shop.send("ann", "ADD r1 Pixel 8") == "OK"
  status = each("ready", "canceled")
  if status == "canceled" { shop.send_all("ann", ["CANCEL r1"]) }

  expect shop.send("ann", "ADD R1 Pixel 8") == "ERR duplicate"
  expect shop.send("ann", "ADD r1 pixel 8") == "ERR conflict"
  expect shop.send("ann", "ADD r1 iPad") == "ERR conflict"
  expect shop.send("ann", "SHOW r1") == "OK 1\nr1 {status} -- Pixel 8"
}

// ## Taking jobs

test "jobs are handed out oldest first, and each to one technician" {
  var shop = TestShop {}
  shop.send_all("desk", ["ADD z phone", "ADD a old laptop"])
  expect shop.send("ann", "TAKE") == "OK 1\nz taken technician=ann -- phone"
  expect shop.send("bob", "TAKE z") == "ERR held"
  expect shop.send("bob", "TAKE") == "OK 1\na taken technician=bob -- old laptop"
  expect shop.send("cy", "TAKE") == "OK 0"
}

test "a technician has one job at a time, and gets the same one by asking again" {
  var shop = TestShop {}
  shop.send_all("ann", ["ADD t1 phone", "ADD t2 laptop", "TAKE t2"])
  expect shop.send("ann", "TAKE") == "OK 1\nt2 taken technician=ann -- laptop"
  expect shop.send("ann", "TAKE t1") == "ERR hands_full"
  expect shop.send("ann", "DONE t2") == "OK"
  expect shop.send("ann", "TAKE") == "OK 1\nt1 taken technician=ann -- phone"
}

test "only its technician can finish or release a job, and a finished one stays finished" {
  var shop = TestShop {}
  shop.send_all("ann", ["ADD t1 phone", "TAKE"])
  verb = each("DONE", "RELEASE")
  expect shop.send("bob", "{verb} t1") == "ERR not_yours"
  expect shop.send("ann", "{verb} t9") == "ERR no_such_job"

  shop.send_all("ann", ["RELEASE t1"])
  expect shop.send("ann", "{verb} t1") == "ERR not_yours"

  shop.send_all("bob", ["TAKE t1", "DONE t1"])
  expect shop.send("bob", "{verb} t1") == "ERR closed"
  expect shop.send("bob", "TAKE t1") == "ERR closed"
}

test "a job goes to someone else once its lease has run out, and asking again renews that" {
  var shop = TestShop {}
  shop.send_all("ann", ["ADD t1 phone", "TAKE"])
  shop.now += 1h
  shop.send_all("ann", ["TAKE"])

  shop.now += lease - 1ms
  expect shop.send("bob", "TAKE") == "OK 0"
  shop.now += 1ms
  expect shop.send("bob", "TAKE") == "OK 1\nt1 taken technician=bob -- phone"
  expect shop.send("ann", "DONE t1") == "ERR not_yours"
}

test "a late technician can finish a job that nobody else has taken" {
  var shop = TestShop {}
  shop.send_all("ann", ["ADD t1 phone", "TAKE"])
  shop.now += lease * 2
  expect shop.send("ann", "DONE t1") == "OK"
}

test "anyone can cancel a job that holds no parts, which frees its technician" {
  var shop = TestShop {}
  shop.send_all("ann", ["ADD t1 phone", "ADD t2 laptop", "TAKE"])
  expect shop.send("desk", "CANCEL t1") == "OK 0"
  expect shop.send("desk", "CANCEL t1") == "ERR closed"
  expect shop.send("ann", "DONE t1") == "ERR closed"
  expect shop.send("ann", "TAKE") == "OK 1\nt2 taken technician=ann -- laptop"
}

test "a job that holds parts is kept from others' CANCEL for just as long as its lease" {
  var shop = TestShop {}
  shop.send_all("ann", ["DELIVER n1 screen"])
  shop.start_with("screen")
  shop.now += lease * 2
  shop.send_all("bob", ["TAKE a"])

  sender = each("ann", "desk")
  shop.now += lease - 1ms
  expect shop.send(sender, "CANCEL a") == "ERR held"
  shop.now += 1ms
  expect shop.send(sender, "CANCEL a") == "OK 0"
}

test "a renewed lease keeps a job from others' CANCEL until its parts are scrapped" {
  var shop = TestShop {}
  shop.send_all("ann", ["DELIVER n1 screen"])
  shop.start_with("screen")
  shop.now += lease
  shop.send_all("ann", ["TAKE a"])
  expect shop.send("desk", "CANCEL a") == "ERR held"
  expect shop.send("desk", "SCRAP s1 a screen") == "OK"
  expect shop.send("desk", "CANCEL a") == "OK 0"
  expect shop.send("ann", "STOCK") == "OK 1\nscreen free=0 reserved=0"
}

// ## Stock

test "a delivery that's sent again isn't counted twice" {
  var shop = TestShop {}
  shop.send_all("desk", ["DELIVER n1 2*screen battery", "DELIVER n2 screen"])
  expect shop.send("desk", "DELIVER n1 2*screen battery") == "ERR duplicate"
  expect shop.send("desk", "STOCK") == "OK 2\nbattery free=1 reserved=0\nscreen free=3 reserved=0"
  expect shop.send("desk", "STOCK battery") == "OK 1\nscreen free=3 reserved=0"
}

test "a withdrawal takes all that it names or nothing" {
  var shop = TestShop {}
  shop.send_all("desk", ["DELIVER n1 2*screen battery"])
  expect shop.send("desk", "WITHDRAW w1 screen 2*battery") == "ERR short"
  expect shop.send("desk", "WITHDRAW w1 screen battery") == "OK"
  expect shop.send("desk", "WITHDRAW w1 screen battery") == "ERR duplicate"
  expect shop.send("desk", "WITHDRAW w1 screen") == "ERR conflict"
  expect shop.send("desk", "STOCK") == "OK 2\nbattery free=0 reserved=0\nscreen free=1 reserved=0"
}

test "a count without its star is refused, and a part with such a name is written with one" {
  var shop = TestShop {}
  for line in [
    "DELIVER 1001 2 screen",
    "DELIVER 1001 screen 2",
    "ORDER 7 1000 screw",
    "RECEIVE n2 zz 2 screen",
    "WITHDRAW w1 0402",
    "SCRAP s1 zz 2 screen",
    "RETURN zz 2 screen",
  ] {
    expect shop.send("ann", line) == "ERR bad_count"
  }

  expect shop.send("ann", "STOCK") == "OK 0"
  expect shop.send("ann", "DELIVER 1001 2*screen 1*555 18650") == "OK 0"
  shop.start_with("555")
  expect shop.send("ann", "SHOW a") == "OK 1\na taken technician=ann parts=555 -- phone"
  expect shop.send("ann", "STOCK")
    == "OK 3\n18650 free=1 reserved=0\n555 free=0 reserved=1\nscreen free=2 reserved=0"
  expect shop.send("ann", "STOCK 555") == "OK 1\nscreen free=2 reserved=0"
  expect shop.send("ann", "ORDER 7 2*555") == "OK"
  expect shop.send("ann", "DROP 7 555") == "OK"

  // These would otherwise be a duplicate and a conflict.
  expect shop.send("ann", "DELIVER 1001 2*screen 555 18650") == "ERR bad_count"
  expect shop.send("ann", "ORDER 7 2 screen") == "ERR bad_count"
}

// ## Parking and waking

test "a job takes none of its parts until all are there" {
  var shop = TestShop {}
  shop.park_new("ann", "t1", "screen & (battery-a | battery-b)")
  expect shop.send("desk", "DELIVER n1 screen") == "OK 0"
  expect shop.send("desk", "STOCK") == "OK 1\nscreen free=1 reserved=0"
  expect shop.send("ann", "TAKE") == "OK 0"
  expect shop.send("ann", "TAKE t1") == "ERR parked"

  expect shop.send("desk", "DELIVER n2 battery-b battery-a") == "OK 1\nt1 woken technician=ann"
  expect shop.send("ann", "TAKE") == "OK 1\nt1 taken technician=ann parts=battery-a,screen -- phone"
  expect shop.send("desk", "WITHDRAW w1 screen") == "ERR short"

  shop.send_all("ann", ["DONE t1"])
  expect shop.send("desk", "STOCK")
    == "OK 3\nbattery-a free=0 reserved=0\nbattery-b free=1 reserved=0\nscreen free=0 reserved=0"
}

test "a part goes to the oldest job that it completes" {
  var shop = TestShop {}
  shop.send_all("ann", ["ADD z phone", "ADD y phone", "ADD x phone"])
  shop.send_all("ann", ["TAKE x", "PARK x screen", "TAKE y", "PARK y screen"])
  shop.send_all("ann", ["TAKE z", "PARK z screen & frame"])
  expect shop.send("desk", "DELIVER n1 screen") == "OK 1\ny woken technician=ann"
  expect shop.send("desk", "CANCEL y") == "OK 1\nx woken technician=ann"
}

test "a canceled job's parts are shared out oldest first, passing over a job that lacks more" {
  var shop = TestShop {}
  shop.send_all("ann", ["DELIVER n1 3*screw"])
  shop.start_with("3*screw")
  shop.send_all("ann", ["PARK a fan"])
  shop.park_new("bob", "d", "2*screw")
  shop.park_new("bob", "c", "2*screw")
  shop.park_new("bob", "b", "screw")
  expect shop.send("desk", "CANCEL a") == "OK 2\nd woken technician=bob\nb woken technician=bob"
  expect shop.send("ann", "SHOW c")
    == "OK 1\nc parked technician=bob needs=2*screw missing=2*screw -- phone"
  expect shop.send("ann", "SHOPPING") == "OK 1\nscrew quantity=2"
}

test "a job whose parts are in stock wakes as it's parked, and parking it again asks for more" {
  var shop = TestShop {}
  shop.send_all("ann", ["DELIVER n1 screen", "ADD t1 phone", "TAKE"])
  expect shop.send("ann", "PARK t1 screen") == "OK 1\nt1 woken technician=ann parts=screen -- phone"
  expect shop.send("ann", "PARK t1 screen") == "ERR not_yours"

  shop.send_all("ann", ["TAKE", "PARK t1 screen"])
  expect shop.send("desk", "DELIVER n2 screen") == "OK 1\nt1 woken technician=ann"
  expect shop.send("ann", "TAKE") == "OK 1\nt1 taken technician=ann parts=2*screen -- phone"
}

test "only its technician can change a parked job's condition" {
  var shop = TestShop {}
  shop.park_new("ann", "t1", "rare")
  expect shop.send("bob", "PARK t1 common") == "ERR not_yours"
  shop.send_all("ann", ["PARK t1 common"])
  expect shop.send("desk", "DELIVER n1 rare") == "OK 0"
  expect shop.send("desk", "DELIVER n2 common") == "OK 1\nt1 woken technician=ann"
}

test "a woken job is kept for its technician for a while, and comes before new jobs" {
  var shop = TestShop {}
  shop.send_all("desk", ["ADD old radio"])
  shop.park_new("ann", "t1", "screen")
  shop.send_all("desk", ["DELIVER n1 screen"])

  shop.now += keep - 1ms
  expect shop.shop.next_for("ann", shop.now) == "t1"
  expect shop.shop.next_for("bob", shop.now) == "old"
  expect shop.send("bob", "TAKE t1") == "ERR held"
  shop.now += 1ms
  expect shop.send("bob", "TAKE") == "OK 1\nt1 taken technician=bob parts=screen -- phone"
}

test "a part that wasn't needed goes back, and wakes the next job" {
  var shop = TestShop {}
  shop.park_new("ann", "t1", "screen & 4*screw")
  shop.park_new("bob", "t2", "screw")
  shop.send_all("ann", ["DELIVER n1 screen 4*screw", "TAKE"])
  expect shop.send("bob", "RETURN t1 screw") == "ERR not_yours"
  expect shop.send("ann", "RETURN t1 screen 5*screw") == "ERR short"
  expect shop.send("ann", "RETURN t1 3*screw") == "OK 1\nt2 woken technician=bob"

  shop.send_all("ann", ["DONE t1"])
  expect shop.send("desk", "STOCK") == "OK 2\nscreen free=0 reserved=0\nscrew free=2 reserved=1"
}

test "when two parked jobs each hold what the other needs, their technician can move a part" {
  var shop = TestShop {}
  shop.send_all("ann", ["DELIVER n1 screen fan", "ADD a laptop", "ADD b laptop", "ADD c phone"])
  shop.send_all("ann", ["TAKE a", "PARK a screen", "TAKE b", "PARK b fan"])
  shop.send_all("ann", ["TAKE a", "PARK a fan", "TAKE b", "PARK b screen", "TAKE c"])
  expect shop.send("bob", "RETURN a screen") == "ERR not_yours"
  expect shop.send("ann", "RETURN a 2*screen") == "ERR short"
  expect shop.send("ann", "RETURN a screen") == "OK 1\nb woken technician=ann"

  expect shop.send("ann", "SHOW b") == "OK 1\nb woken technician=ann parts=fan,screen -- laptop"
  expect shop.send("ann", "SHOW a")
    == "OK 1\na parked technician=ann needs=fan missing=fan -- laptop"
  expect shop.send("ann", "RETURN b fan") == "ERR not_yours"
}

test "a parked job that gives up a part has its turn like any other" {
  var shop = TestShop {}
  (older, younger) = each(("a", "b"), ("b", "a"))
  shop.send_all("ann", ["DELIVER n1 screen", "ADD {older} phone", "ADD {younger} phone"])
  shop.send_all("ann", ["TAKE a", "PARK a screen", "TAKE a", "PARK a screen"])
  shop.send_all("ann", ["TAKE b", "PARK b screen"])
  expect shop.send("ann", "RETURN a screen") == "OK 1\n{older} woken technician=ann"
  expect shop.shop.job(younger).stage() == :parked
  expect shop.send("ann", "STOCK") == "OK 1\nscreen free=0 reserved=1"
}

test "a parked job that gives up parts keeps everything else" {
  var shop = TestShop {}
  shop.park_new("ann", "t1", "3*screw & @approved")
  shop.send_all("ann", ["DELIVER n1 3*screw", "REPLY t1 approved", "REPLY t1 wipe-ok", "TAKE"])
  shop.send_all("ann", ["PARK t1 fan & @wipe-ok"])
  parked = shop.shop.job("t1")

  shop.now += lease * 2
  expect shop.send("bob", "RETURN t1 2*screw") == "ERR not_yours"
  expect shop.send("ann", "RETURN t1 2*screw") == "OK 0"
  expect shop.shop.job("t1") == parked
  expect shop.send("ann", "STOCK") == "OK 1\nscrew free=2 reserved=1"
}

test "a condition may have 31 levels of parentheses, and a deeper one leaves the job as it was" {
  var shop = TestShop {}
  deepest = "{"(".repeat(31)}fan{")".repeat(31)}"
  shop.park_new("ann", "a", deepest)
  expect shop.send("ann", "PARK a ({deepest})") == "ERR too_complex"
  expect shop.send("ann", "DELIVER n1 fan") == "OK 1\na woken technician=ann"
}

test "a job can't go on gathering kinds of part forever" {
  var shop = TestShop {}
  shop.send_all("ann", ["ADD t1 phone", "TAKE"])
  for i in 0..100 {
    shop.send_all("ann", ["DELIVER n{i} p{i}", "PARK t1 p{i}", "TAKE"])
  }

  expect shop.send("ann", "PARK t1 another") == "ERR too_many_parts"
}

// ## Scrapping parts

test "a scrapped part wakes nobody, and is bought again once its job is parked on another" {
  var shop = TestShop {}
  shop.send_all("ann", ["DELIVER n1 screen bat"])
  shop.start_with("screen & bat")
  shop.park_new("bob", "b", "screen")
  expect shop.send("ann", "SCRAP s1 a screen") == "OK"
  expect shop.send("ann", "JOBS")
    == "OK 2\na taken technician=ann parts=bat -- phone\n"
      + "b parked technician=bob needs=screen missing=screen -- phone"
  expect shop.send("ann", "STOCK") == "OK 2\nbat free=0 reserved=1\nscreen free=0 reserved=0"

  shop.send_all("ann", ["PARK a screen"])
  expect shop.send("ann", "SHOPPING") == "OK 1\nscreen quantity=2"
  expect shop.send("ann", "DELIVER n2 screen") == "OK 1\na woken technician=ann"
  expect shop.send("ann", "SHOW a") == "OK 1\na woken technician=ann parts=bat,screen -- phone"
}

test "a write-off needs an open job that holds all the parts, whatever is free" {
  var shop = TestShop {}
  shop.send_all("ann", ["DELIVER n1 2*screen fan"])
  shop.start_with("screen")
  expect shop.send("ann", "SCRAP s1 a 2*screen") == "ERR short"
  expect shop.send("ann", "SCRAP s1 a screen fan") == "ERR short"
  expect shop.send("ann", "SCRAP s1 zz screen") == "ERR no_such_job"
  expect shop.send("ann", "STOCK") == "OK 2\nfan free=1 reserved=0\nscreen free=1 reserved=1"

  expect shop.send("ann", "SCRAP s1 a screen") == "OK"
  shop.send_all("ann", [each("DONE a", "CANCEL a")])
  expect shop.send("ann", "SCRAP s2 a screen") == "ERR closed"
}

test "a scrapped part isn't owed again, or put back when its job is canceled" {
  var shop = TestShop {}
  shop.send_all("ann", ["ORDER po1 2*screen", "RECEIVE n1 po1 screen"])
  shop.start_with("screen")
  shop.send_all("ann", ["RELEASE a"])
  expect shop.send("bob", "SCRAP s1 a screen") == "OK"
  expect shop.send("ann", "SHOW a") == "OK 1\na ready -- phone"
  expect shop.send("ann", "ORDERS") == "OK 1\npo1 owed=screen"
  expect shop.send("ann", "CANCEL a") == "OK 0"
  expect shop.send("ann", "STOCK") == "OK 1\nscreen free=0 reserved=0 ordered=1"
}

test "nobody else can scrap a parked job's parts, and every other error comes first" {
  var shop = TestShop {}
  shop.send_all("ann", ["DELIVER n1 3*clip"])
  shop.start_with("3*clip")
  shop.send_all("ann", ["SCRAP s1 a clip", "PARK a fan"])
  parked = shop.shop.job("a")
  shop.now += each(0s, lease * 2)
  for other in ["bob", "desk"] {
    expect shop.send(other, "SCRAP s2 a clip") == "ERR not_yours"
  }

  expect shop.send("ann", "SCRAP s2 a clip") == "OK"
  expect shop.shop.job("a") == parked

  for sender in ["ann", "bob", "desk"] {
    expect shop.send(sender, "SCRAP s1 a clip") == "ERR duplicate"
    expect shop.send(sender, "SCRAP s2 a clip") == "ERR duplicate"
    expect shop.send(sender, "SCRAP s2 a 2*clip") == "ERR conflict"
    expect shop.send(sender, "SCRAP n1 a clip") == "ERR conflict"
    expect shop.send(sender, "SCRAP s3 a 2*clip") == "ERR short"
  }

  expect shop.send("desk", "STOCK") == "OK 1\nclip free=0 reserved=1"
}

test "anyone can scrap a job's parts once it wakes, and it keeps everything else" {
  var shop = TestShop {}
  shop.send_all("ann", ["DELIVER n1 screen"])
  shop.start_with("screen")
  shop.send_all("ann", ["PARK a fan & @approved"])
  (first, last) =
    each(("DELIVER n2 fan", "REPLY a approved"), ("REPLY a approved", "DELIVER n2 fan"))
  sender = each("ann", "bob", "desk")
  expect shop.send(sender, first) == "OK 0"
  expect shop.send(sender, last) == "OK 1\na woken technician=ann"

  woken = shop.shop.job("a")
  shop.now += 1m
  expect shop.send(sender, "SCRAP s1 a screen") == "OK"
  expect shop.shop.job("a") == woken
  expect shop.send(sender, "SHOW a")
    == "OK 1\na woken technician=ann parts=fan used_replies=approved -- phone"
  expect shop.send(sender, "STOCK") == "OK 2\nfan free=0 reserved=1\nscreen free=0 reserved=0"
}

// ## Replies

test "a job waits for its own customer's approval, and holds no parts meanwhile" {
  var shop = TestShop {}
  shop.park_new("ann", "t1", "screen & @approved")
  shop.send_all("desk", ["ADD t2 laptop"])
  for line in ["DELIVER n1 screen approved", "REPLY t2 approved", "REPLY t1 thinking"] {
    expect shop.send("desk", line) == "OK 0"
  }

  expect shop.send("desk", "STOCK approved") == "OK 1\nscreen free=1 reserved=0"
  expect shop.send("desk", "REPLY t1 @Approved") == "OK 1\nt1 woken technician=ann"
  expect shop.send("desk", "SHOW t1")
    == "OK 1\nt1 woken technician=ann parts=screen replies=thinking used_replies=approved -- phone"
}

test "an approval counts wherever it comes among the other steps" {
  var shop = TestShop {}
  var lines: List<Str> = [
    "ADD t1 phone",
    "TAKE",
    "RELEASE t1",
    "TAKE",
    "PARK t1 screen & @approved",
    "DELIVER n1 screen",
  ]
  lines.insert(each(1..=6), "REPLY t1 approved")
  shop.send_all("ann", lines)
  expect shop.shop.job("t1").stage() == :woken
}

test "an approval of one quote doesn't count for the next, even if it's sent again" {
  var shop = TestShop {}
  shop.park_new("ann", "t1", "@approved")
  shop.send_all("ann", ["REPLY t1 approved", "TAKE"])
  expect shop.send("desk", "REPLY t1 approved") == "ERR duplicate"
  expect shop.send("ann", "PARK t1 @approved") == "ERR reply_used"

  shop.send_all("ann", ["PARK t1 @approved-2"])
  expect shop.send("desk", "REPLY t1 approved-2") == "OK 1\nt1 woken technician=ann"
}

test "an approval that was followed by a refusal doesn't count for the next quote" {
  var shop = TestShop {}
  shop.send_all("ann", ["DELIVER n1 board", "ADD r1 Pixel", "TAKE"])
  shop.send_all("ann", ["PARK r1 (screen & @approved) | @declined", "REPLY r1 approved"])
  expect shop.send("ann", "REPLY r1 declined") == "OK 1\nr1 woken technician=ann"
  expect shop.send("ann", "TAKE")
    == "OK 1\nr1 taken technician=ann used_replies=approved,declined -- Pixel"
  expect shop.send("ann", "PARK r1 board & @approved") == "ERR reply_used"
  expect shop.send("ann", "REPLY r1 approved") == "ERR duplicate"

  expect shop.send("ann", "PARK r1 board & @approved-2")
    == "OK 1\nr1 parked technician=ann used_replies=approved,declined needs=board&@approved-2"
      + " missing=@approved-2 -- Pixel"
  expect shop.send("ann", "STOCK") == "OK 1\nboard free=1 reserved=0"
}

test "a refusal that's written first keeps a job from taking parts, unless it has already woken" {
  var shop = TestShop {}
  shop.send_all("ann", ["DELIVER n1 screen", "ADD e phone", "TAKE e"])
  shop.send_all("ann", ["REPLY e approved", "REPLY e declined"])
  expect shop.send("ann", "PARK e @declined | (screen & @approved)")
    == "OK 1\ne woken technician=ann used_replies=declined,approved -- phone"
  expect shop.send("ann", "STOCK") == "OK 1\nscreen free=1 reserved=0"

  shop.park_new("ann", "f", "@declined | (screen & @approved)")
  shop.send_all("desk", ["REPLY f approved", "REPLY f declined"])
  expect shop.send("desk", "SHOW f")
    == "OK 1\nf woken technician=ann parts=screen replies=declined used_replies=approved -- phone"
}

test "a reply still counts if the condition didn't name it, or it came after the waking" {
  var shop = TestShop {}
  shop.send_all("ann", ["ADD r1 Pixel", "TAKE", "PARK r1 (screen & @approved) | @declined"])
  shop.send_all("ann", ["REPLY r1 wipe-ok", "REPLY r1 declined"])
  expect shop.send("ann", "TAKE")
    == "OK 1\nr1 taken technician=ann replies=wipe-ok used_replies=declined -- Pixel"
  expect shop.send("ann", "REPLY r1 approved") == "OK 0"
  expect shop.send("ann", "PARK r1 @approved & @wipe-ok")
    == "OK 1\nr1 woken technician=ann used_replies=declined,approved,wipe-ok -- Pixel"
}

test "each waking adds to the used replies in the order that its condition names them" {
  var shop = TestShop {}
  shop.send_all("ann", ["ADD a phone", "TAKE a"])
  for reply in ["wipe", "ok", "cheap", "backup"] { shop.send_all("ann", ["REPLY a {reply}"]) }
  expect shop.send("ann", "PARK a (@cheap & fan) | @wipe")
    == "OK 1\na woken technician=ann replies=ok,backup used_replies=cheap,wipe -- phone"

  shop.send_all("ann", ["TAKE a"])
  expect shop.send("ann", "PARK a @backup & @ok")
    == "OK 1\na woken technician=ann used_replies=cheap,wipe,backup,ok -- phone"
}

test "changing a parked job's condition uses up no reply" {
  var shop = TestShop {}
  shop.send_all("ann", ["ADD r1 Pixel", "TAKE", "PARK r1 screen-a & @approved"])
  shop.send_all("ann", ["REPLY r1 approved"])
  expect shop.send("ann", "PARK r1 screen-b & @approved")
    == "OK 1\nr1 parked technician=ann replies=approved needs=screen-b&@approved"
      + " missing=screen-b -- Pixel"
  expect shop.send("ann", "DELIVER n1 screen-b") == "OK 1\nr1 woken technician=ann"
}

test "a reply needs an open job that has room for it" {
  var shop = TestShop {}
  expect shop.send("desk", "REPLY t1 approved") == "ERR no_such_job"
  shop.send_all("desk", ["ADD t1 phone"])
  for i in 0..100 { shop.send_all("desk", ["REPLY t1 r{i}"]) }
  expect shop.send("desk", "REPLY t1 approved") == "ERR too_many_replies"
  shop.send_all("desk", ["CANCEL t1"])
  expect shop.send("desk", "REPLY t1 approved") == "ERR closed"
}
