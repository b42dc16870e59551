// These tests run the real main on a simulated network, disk and clock.
import tasks
import server/scenarios {
  checkpoint, close, move_clock, wait, kill, power_loss, run_command, send_sigterm, set_disk_fault,
  start, write_bytes, write_file,
}
import ./helpers { TestShop, without_times }

with scenarios

const duplicate = "ERR duplicate that has already been recorded"

const conflict =
  "ERR conflict that wasn't recorded, and needs another reference, as this one is taken"

fn with_server(scenario: fn()) {
  scenarios.run(main, settings: ["--listen", "127.0.0.1:8090"], scenario)
}

fn restart_with(options: [Text]) { start(["--listen", "127.0.0.1:8090"] + options) }

// Sends a request on the named connection, which stays open. Returns the reply, which is empty if
// there wasn't one.
fn send(connection: Str, request: Str) -> Text {
  without_times(write_bytes(connection, "{request}\n", 10s).bytes().utf8_lossy().trim_end())
}

// Returns what arrives on the connection within a second.
fn receive(connection: Str) -> Text {
  without_times(write_bytes(connection, "", 1s).bytes().utf8_lossy().trim_end())
}

fn start_waiting(technician: Str) {
  expect write_bytes(technician, "HELLO {technician}\nWAIT\n", 1s).bytes() == "OK\n"
}

// Says who the connection is for, and sends each request, which has to be accepted.
fn send_as(technician: Str, requests: [Str]) {
  expect send(technician, "HELLO {technician}") == "OK"
  for request in requests { expect send(technician, request).starts_with("OK") }
}

// Delivers the parts, and leaves job "a" on ann's bench with those that it needs.
fn start_job(delivered: Str, needed: Str) {
  send_as("ann", ["DELIVER n1 {delivered}", "ADD a phone", "TAKE a", "PARK a {needed}", "TAKE a"])
}

// ## Repeats

test "a confirmed job survives a power cut, and its ticket can't be used again" {
  with_server(() => {
    expect send("desk", "ADD t1 cracked screen") == "OK"
    power_loss()
    start([])
    expect send("later", "add T1 cracked screen") == duplicate
    expect send("later", "add T1 no sound") == conflict
  })
}

test "a repeated note is told from another with the same reference, even after a power cut" {
  with_server(() => {
    expect send("stores", "DELIVER 1001 screen 2*screw") == "OK 0"
    power_loss()
    start([])
    expect send("later", "DELIVER 1001 SCREW screen screw") == duplicate
    expect send("later", "DELIVER 1001 2*battery") == conflict
    expect send("later", "DELIVER 1001 screen 3*screw") == conflict
    expect send("later", "WITHDRAW 1001 screen 2*screw") == conflict

    expect send("later", "WITHDRAW w1 screen") == "OK"
    expect send("later", "WITHDRAW w1 screen") == duplicate
    expect send("later", "WITHDRAW w1 5*screen") == conflict
    expect send("later", "STOCK") == "OK 2\nscreen free=0 reserved=0\nscrew free=2 reserved=0"
  })
}

test "a note that's refused leaves its reference unused, even after a restart" {
  with_server(() => {
    send_as("ann", [])
    expect send("ann", "DELIVER n1 10000 screw 02*clip") == "OK 0"
    expect send("ann", "SCRAP n2 zz clip").starts_with("ERR no_such_job ")
    expect send("ann", "RECEIVE n2 zz clip").starts_with("ERR no_such_order ")
    expect send("ann", "WITHDRAW n2 3*clip").starts_with("ERR short ")
    restart_with([])
    expect send("ann-again", "HELLO ann\nWITHDRAW n2 10000") == "OK\nOK"
    expect send("ann-again", "WITHDRAW n2 1*10000") == duplicate
    expect send("ann-again", "STOCK")
      == "OK 3\n10000 free=0 reserved=0\nclip free=2 reserved=0\nscrew free=1 reserved=0"
  })
}

// ## Earlier versions' data

fn with_server_on(files: [(Str, [u8])], scenario: fn()) {
  scenarios.run(main, autostart: false, () => {
    for (name, bytes) in files { write_file("data/{name}", bytes) }
    restart_with([])
    scenario()
  })
}

// The first version of the server wrote this, and some of the journal's padding has been cut off.
// Its notes were `DELIVER n1 3*screen` and `WITHDRAW w1 screen`.
const first_version_data = embed "first_version_data/"

test "the first version's data opens, and whatever may be a repeat of its notes is taken for one" {
  with_server_on(first_version_data, () => {
    expect send("stores", "DELIVER n2 battery") == "OK 0"
    power_loss()
    restart_with([])

    for request in [
      "DELIVER n1 3*screen",
      "DELIVER n1 fan",
      "WITHDRAW n1 9*fan",
      "DELIVER w1 fan",
    ] {
      expect send("desk", request) == duplicate
    }

    expect send("desk", "DELIVER n2 fan") == conflict
    expect send("desk", "RECEIVE n1 po1 3*screen") == conflict  // That version had no RECEIVE.
    expect send("desk", "SCRAP w1 t1 screen") == conflict       // Nor had it SCRAP.
    expect send("desk", "ADD t1 phone") == duplicate
    expect send("desk", "ADD t1 laptop") == conflict
    expect send("desk", "STOCK") == "OK 2\nbattery free=1 reserved=0\nscreen free=1 reserved=1"
    expect send("desk", "JOBS")
      == "OK 1\nt1 parked technician=ann parts=screen needs=fan missing=fan -- phone"
  })
}

// The last version that had no orders wrote this, with the same notes.
const second_version_data = embed "second_version_data/"

test "the second version's data opens, and takes orders" {
  with_server_on(second_version_data, () => {
    expect send("buyer", "ORDERS\nORDER n1 screen") == "OK 0\nOK"
    power_loss()
    restart_with([])

    expect send("desk", "DELIVER n1 3*screen") == duplicate
    expect send("desk", "DELIVER w1 screen") == conflict
    expect send("desk", "STOCK") == "OK 1\nscreen free=2 reserved=0 ordered=1"
    expect send("desk", "RECEIVE n2 n1 screen fan") == "OK 1\nt1 woken technician=ann"
  })
}

// The last version that had no SCRAP wrote this, with those notes and `RECEIVE n2 po1 fan`.
const third_version_data = embed "third_version_data/"

test "the third version's data opens, and its jobs' parts can be scrapped" {
  with_server_on(third_version_data, () => {
    expect send("stores", "SCRAP s1 t1 fan") == "OK"
    power_loss()
    restart_with([])

    expect send("desk", "SCRAP s1 t1 fan") == duplicate
    expect send("desk", "RECEIVE n2 po1 fan") == duplicate
    expect send("desk", "SCRAP w1 t1 screen") == conflict
    expect send("desk", "JOBS") == "OK 1\nt1 woken technician=ann parts=screen -- phone"
    expect send("desk", "STOCK")
      == "OK 2\nfan free=0 reserved=0 ordered=1\nscreen free=1 reserved=1"
  })
}

// The last version that took a short number for a part wrote this, after `DELIVER n1 2 screen` and
// `ORDER po1 1000 screw`.
const fourth_version_data = embed "fourth_version_data/"

test "the fourth version's data opens, and parts that were meant as counts can be cleared out" {
  with_server_on(fourth_version_data, () => {
    expect send("desk", "JOBS")
      == "OK 1\nt1 parked technician=ann parts=2,screen needs=1000 missing=1000 -- phone"
    expect send("desk", "ORDERS") == "OK 1\npo1 owed=1000,screw"
    expect send("desk", "DELIVER n1 1*2 screen") == duplicate
    expect send("desk", "DELIVER n1 2 screen")
      == "ERR bad_count a part's count is from 1 to 10000, and a star joins it to a name: 2*screen"

    send_as("ann", ["SCRAP s1 t1 1*2", "DROP po1 1000"])
    expect send("desk", "STOCK")
      == "OK 4\n1000 free=0 reserved=0\n2 free=0 reserved=0\nscreen free=0 reserved=1\n"
        + "screw free=0 reserved=0 ordered=1"
  })
}

// ## Races

test "when two desks use the same ticket at once, only one succeeds" {
  with_server(() => {
    replies = simulate(only: [], () => tasks.map_index(2, i => send("desk-{i}", "ADD t1 phone")))
    expect replies.sorted() == [duplicate, "OK"]
  })
}

test "when three technicians ask at once, each job goes to one of them" {
  with_server(() => {
    technicians = ["ann", "bob", "cy"]
    for name in technicians { send_as(name, []) }
    send_as("desk", ["ADD t1 phone", "ADD t2 laptop"])
    replies = simulate(only: [], () => tasks.map(technicians, name => send(name, "TAKE")))
    expect replies.map(reply => copy reply.first_bytes(7)).sorted()
      == ["OK 0", "OK 1\nt1", "OK 1\nt2"]
  })
}

test "an approval and a delivery that race with parking both count" {
  with_server(() => {
    send_as("ann", ["ADD t1 phone", "TAKE"])
    _ = simulate(
      only: [],
      () => tasks.all(
        () => send("ann", "PARK t1 screen & @approved"),
        () => send("desk", "REPLY t1 approved"),
        () => send("stores", "DELIVER n1 screen"),
      ),
    )
    expect send("desk", "SHOW t1")
      == "OK 1\nt1 woken technician=ann parts=screen used_replies=approved -- phone"
  })
}

test "when two jobs and a withdrawal want the last part at once, one of them gets it" {
  with_server(() => {
    send_as("ann", ["ADD t1 phone", "TAKE", "DELIVER n1 screen"])
    send_as("bob", ["ADD t2 phone", "TAKE"])
    (first, second, withdrawal) = simulate(
      only: [],
      () => tasks.all(
        () => send("ann", "PARK t1 screen"),
        () => send("bob", "PARK t2 screen"),
        () => send("desk", "WITHDRAW w1 screen"),
      ),
    )
    got_it = [first.contains("parts=screen"), second.contains("parts=screen"), withdrawal == "OK"]
    expect got_it.count(it => it) == 1
  })
}

test "when a parked job's part is returned twice as it's canceled, just one job gets it" {
  with_server(() => {
    send_as("ann", ["DELIVER n1 screen", "ADD t1 phone", "TAKE", "PARK t1 screen"])
    send_as("ann", ["TAKE", "PARK t1 fan"])
    for ticket in ["t2", "t3"] {
      send_as("bob", ["ADD {ticket} phone", "TAKE", "PARK {ticket} screen"])
    }

    start_waiting("bob")
    expect send("ann-again", "HELLO ann") == "OK"

    requests = [
      ("ann", "RETURN t1 screen"),
      ("ann-again", "RETURN t1 screen"),
      ("desk", "CANCEL t1"),
    ]
    replies =
      simulate(only: [], () => tasks.map(requests, ((name, request)) => send(name, request)))
    expect replies.filter(reply => reply.contains("woken")) == ["OK 1\nt2 woken technician=bob"]
    expect receive("bob") == "OK 1\nt2 taken technician=bob parts=screen -- phone"
    expect send("desk", "STOCK") == "OK 1\nscreen free=0 reserved=1"
  })
}

// ## Crashes and bad disks

// This runs many times, with a crash, a power cut or a bad disk at each write in turn.
test "whatever fails, a delivery wakes its job with all its parts or leaves no trace" {
  with_server(() => {
    send_as("ann", ["ADD t1 phone", "TAKE", "PARK t1 screen & battery"])
    reply = simulate(() => send("stores", "DELIVER n1 screen battery"))

    seen = send("reader", "JOBS woken\nSTOCK")
    saved = "OK 1\nt1 woken technician=ann parts=battery,screen -- phone\n"
      + "OK 2\nbattery free=0 reserved=1\nscreen free=0 reserved=1"
    expect seen == saved or (seen == "OK 0\nOK 0" and not reply.starts_with("OK"))
    expect seen != saved or not reply.starts_with("ERR not_saved")

    // Sending it again is always safe.
    _ = send("retry", "DELIVER n1 screen battery")
    power_loss()
    start([])
    expect send("later", "JOBS woken\nSTOCK") == saved
  })
}

test "whatever fails, notes that race for a reference are told the truth about which was recorded" {
  with_server(() => {
    parts = ["screen", "screen", "battery"]
    replies = simulate(() => tasks.map_index(3, i => send("stores-{i}", "DELIVER n1 {parts[i]}")))
    power_loss()
    start([])

    stock = send("later", "STOCK")
    expect replies.count(reply => reply == "OK 0") <= 1
    for i, reply in replies {
      is_recorded_once = stock == "OK 1\n{parts[i]} free=1 reserved=0"
      if reply == "OK 0" or reply == duplicate { expect is_recorded_once }
      if reply == conflict {
        expect stock.starts_with("OK 1\n") and not stock.contains(parts[i])
      }
    }
  })
}

// Each kind of change, in an order in which all are accepted.
const session: List<Text> = [
  "ADD t1 phone",
  "ADD t2 laptop",
  "ADD t3 radio",
  "REPLY t1 approved",
  "TAKE",
  "PARK t1 3*screw & (a | b) & @approved",
  "TAKE",
  "PARK t2 screw & @approved",
  "ORDER po1 3*b screw a",
  "DELIVER n1 3*screw a b",
  "WITHDRAW w1 b",
  "RECEIVE n2 po1 2*b",
  "WITHDRAW w2 2*b",
  "DROP po1 screw",
  "DROP po1",
  "TAKE",
  "RETURN t1 2*screw",
  "REPLY t2 approved",
  "RELEASE t1",
  "SCRAP s1 t1 screw",
  "CANCEL t2",
  "TAKE",
  "PARK t1 a",
  "RETURN t1 a",
  "TAKE",
  "DONE t1",
]

test "every kind of change survives a power cut, and the shop carries on from there" {
  with_server(() => {
    var expected = TestShop {}
    for i, request in session {
      expect send("ann-{i}", "HELLO ann\n{request}") == "OK\n{expected.send("ann", request)}"
      power_loss()
      start([])
      for query in [
        "JOBS", "JOBS done", "JOBS canceled", "STOCK", "ADVISE", "ORDERS", "SHOPPING",
        "JOBS unanswered",
      ] {
        expect send("desk-{i}", query) == expected.send("desk", query)
      }
    }

    expect send("last", "STOCK")
      == "OK 3\na free=0 reserved=0\nb free=0 reserved=0\nscrew free=2 reserved=0"
    expect send("last", "WITHDRAW w1 b") == duplicate
    expect send("last", "DELIVER w1 a") == conflict
  })
}

test "a technician still has their job after a restart" {
  with_server(() => {
    send_as("ann", ["ADD t1 phone", "TAKE"])
    kill()
    start([])
    send_as("bob", [])
    expect send("bob", "TAKE") == "OK 0"
    expect send("ann-again", "DONE t1").starts_with("ERR no_hello ")
    expect send("ann-again", "HELLO Ann\nDONE t1") == "OK\nOK"
  })
}

test "a change that can't be saved says so, and can be sent again" {
  with_server(() => {
    set_disk_fault(:full)
    expect send("desk", "ADD t1 phone").starts_with("ERR not_saved ")
    set_disk_fault(:ok)
    expect send("desk", "ADD t1 phone") == "OK"
  })
}

// ## Connections

test "a mistake in a command leaves the connection open, and a blank line is ignored" {
  with_server(() => {
    expect send("desk", "ADD t1").starts_with("ERR bad_arguments ")
    expect send("desk", "\r\nADD t1 phone\r") == "OK"
  })
}

test "a line that isn't a command closes the connection, and the lines after it aren't run" {
  with_server(() => {
    reply = write_bytes("stranger", "EHLO shop\nADD t1 phone\n", 1s)
    expect reply.bytes() == "ERR unknown_command that isn't a command\n"
    expect reply.is_closed()
    expect send("desk", "ADD t1 phone") == "OK"
  })
}

test "a line that's too long closes the connection" {
  with_server(() => {
    reply = write_bytes("desk", "ADD t1 {"x".repeat(5_000)}\n", 1s)
    expect reply.bytes() == "ERR too_long a line has at most 4096 bytes\n"
    expect reply.is_closed()
  })
}

test "a shutdown doesn't wait for an idle client, or one that's waiting for a job" {
  with_server(() => {
    expect send("desk", "ADD t1 phone") == "OK"
    send_as("ann", ["TAKE"])
    start_waiting("bob")
    since = checkpoint()
    send_sigterm()
    expect since.exit_codes() == [0]
    expect checkpoint().at - since.at < 1000
  })
}

// ## Advice and orders

test "buying what's advised wakes the jobs" {
  with_server(() => {
    send_as("ann", ["ADD t1 phone", "TAKE", "PARK t1 2*screw"])
    expect send("desk", "ADVISE") == "OK 1\nscrew quantity=2 wakes=1"
    expect send("desk", "DELIVER n1 2*screw\nADVISE") == "OK 1\nt1 woken technician=ann\nOK 0"
  })
}

test "a receipt may bring only some, or extras, and what's owed survives a restart" {
  with_server(() => {
    send_as("ann", ["ORDER po2 3*screen fan", "ORDER po1 screen"])
    send_as("ann", ["RECEIVE n1 po2 screen 2*fan cable", "DELIVER n2 screen"])
    power_loss()
    start([])
    expect send("later", "ORDERS") == "OK 2\npo2 owed=2*screen\npo1 owed=screen"
    expect send("later", "STOCK")
      == "OK 3\ncable free=1 reserved=0\nfan free=2 reserved=0\nscreen free=2 reserved=0 ordered=3"

    expect send("later", "RECEIVE n3 po2 5*screen") == "OK 0"
    expect send("later", "ORDERS") == "OK 1\npo1 owed=screen"
    expect send("later", "ORDERS po2") == "OK 1\npo1 owed=screen"
    expect send("later", "ORDERS po9").starts_with("ERR no_such_order ")
  })
}

test "a closed order and its receipt are still told from others after a restart" {
  with_server(() => {
    expect send("ann", "ORDER 1001 2*screw") == "OK"
    expect send("ann", "RECEIVE 1001 1001 2*screw") == "OK 0"
    power_loss()
    start([])
    expect send("later", "ORDER 1001 SCREW screw") == duplicate
    expect send("later", "RECEIVE 1001 1001 screw screw") == duplicate
    for request in ["ORDER 1001 screw", "RECEIVE 1001 po9 2*screw", "DELIVER 1001 2*screw"] {
      expect send("later", request) == conflict
    }

    expect send("later", "RECEIVE n2 1001 screw").starts_with("ERR order_closed ")
    expect send("later", "RECEIVE n2 po9 screw").starts_with("ERR no_such_order ")
    expect send("later", "DELIVER n2 screw") == "OK 0"
    expect send("later", "STOCK") == "OK 1\nscrew free=3 reserved=0"
  })
}

test "when two receipts and a drop race to close an order, just one does" {
  with_server(() => {
    send_as("ann", ["ORDER po1 screen"])
    requests = ["RECEIVE n1 po1 screen", "RECEIVE n2 po1 screen", "DROP po1"]
    replies = simulate(only: [], () => tasks.map_index(3, i => send("desk-{i}", requests[i])))
    expect replies.count(reply => reply.starts_with("ERR order_closed ")) == 2
    received = replies.count(reply => reply == "OK 0")
    expect send("ann", "STOCK\nORDERS") == "OK 1\nscreen free={received} reserved=0\nOK 0"
  })
}

test "whatever fails, an order and its receipt each count once, in full or not at all" {
  with_server(() => {
    requests = "ORDER po1 3*screen\nRECEIVE n1 po1 screen"
    reply = simulate(() => send("stores", requests))

    seen = send("reader", "ORDERS\nSTOCK")
    ordered = "OK 1\npo1 owed=3*screen\nOK 1\nscreen free=0 reserved=0 ordered=3"
    received = "OK 1\npo1 owed=2*screen\nOK 1\nscreen free=1 reserved=0 ordered=2"
    expect seen == received
      or (seen == ordered and not reply.ends_with("OK 0"))
      or (seen == "OK 0\nOK 0" and not reply.starts_with("OK"))

    _ = send("retry", requests)
    power_loss()
    start([])
    expect send("later", "ORDERS\nSTOCK") == received
  })
}

// ## Scrapping parts

test "anyone may scrap a job's parts, and they're still gone after a power cut" {
  with_server(() => {
    start_job("6*screw", "4*screw")
    expect send("stranger", "SCRAP s1 a screw SCREW") == "OK"
    power_loss()
    start([])
    expect send("later", "SHOW a") == "OK 1\na taken technician=ann parts=2*screw -- phone"
    expect send("later", "STOCK") == "OK 1\nscrew free=2 reserved=2"
    expect send("later", "HELLO ann\nDONE a") == "OK\nOK"
    expect send("later", "STOCK") == "OK 1\nscrew free=2 reserved=0"
  })
}

test "its technician can scrap a parked job's part, and the job keeps everything else" {
  with_server(() => {
    start_job("screen", "screen")
    send_as("ann", ["REPLY a approved", "PARK a fan & @approved"])
    send_as("bob", ["ADD b phone", "TAKE b", "PARK b screen"])
    send_as("ann", ["ADD c phone", "TAKE c"])
    expect send("ann", "SCRAP s1 a screen") == "OK"
    power_loss()
    start([])
    expect send("desk", "SHOW a")
      == "OK 1\na parked technician=ann replies=approved needs=fan&@approved missing=fan -- phone"
    expect send("desk", "STOCK") == "OK 1\nscreen free=0 reserved=0"
    expect send("desk", "CANCEL a") == "OK 0"
    expect send("desk", "SHOW b").starts_with("OK 1\nb parked ")
  })
}

test "a repeated write-off is told from other notes, even once its job is closed" {
  with_server(() => {
    start_job("5*clip", "5*clip")
    expect send("ann", "SCRAP s1 a 2*clip") == "OK"
    expect send("ann", "SCRAP s1 a 2*clip") == duplicate
    expect send("ann", "SHOW a") == "OK 1\na taken technician=ann parts=3*clip -- phone"
    expect send("ann", "DONE a") == "OK"
    power_loss()
    start([])
    expect send("later", "SCRAP S1 a clip clip") == duplicate
    for request in [
      "SCRAP s1 a clip",
      "SCRAP s1 zz 2*clip",
      "SCRAP n1 a 5*clip",
      "WITHDRAW s1 2*clip",
    ] {
      expect send("later", request) == conflict
    }
  })
}

test "a part that's scrapped as it's returned or its job is canceled goes just one way" {
  rival = each("RETURN a screen", "CANCEL a")
  with_server(() => {
    start_job("screen", "screen")
    send_as("bob", ["ADD b phone", "TAKE b", "PARK b screen"])
    requests = [("desk", "SCRAP s1 a screen"), ("stores", "SCRAP s2 a screen"), ("ann", rival)]
    replies =
      simulate(only: [], () => tasks.map(requests, ((name, request)) => send(name, request)))

    scrapped = replies.count(reply => reply == "OK")
    passed_on = replies.count(reply => reply == "OK 1\nb woken technician=bob")
    expect scrapped + passed_on == 1
    expect send("desk", "STOCK") == "OK 1\nscreen free=0 reserved={passed_on}"
  })
}

test "whatever fails, a write-off that's sent from two desks at once counts once" {
  with_server(() => {
    start_job("5*clip 2*fan", "5*clip & 2*fan")
    request = "SCRAP s1 a 2*clip fan"
    replies = simulate(() => tasks.map_index(2, i => send("desk-{i}", request)))
    power_loss()
    start([])

    before = "OK 2\nclip free=0 reserved=5\nfan free=0 reserved=2"
    after = "OK 2\nclip free=0 reserved=3\nfan free=0 reserved=1"
    seen = send("reader", "STOCK")
    expect replies.count(reply => reply == "OK") <= 1
    expect seen == after
      or (seen == before and not replies.has("OK") and not replies.has(duplicate))

    expect send("retry", request) == if seen == after { duplicate } else { "OK" }
    expect send("retry", "STOCK") == after
  })
}

// ## Canceling jobs

test "only its technician can cancel a job that's on a bench with parts, even after a restart" {
  with_server(() => {
    start_job("screen bat", "screen & bat")
    send_as("bob", ["ADD b phone", "TAKE b", "PARK b screen"])
    for name in ["desk", "bob"] { expect send(name, "CANCEL a").starts_with("ERR held ") }
    power_loss()
    start([])
    expect send("later", "CANCEL a").starts_with("ERR held ")
    expect send("later", "HELLO bob\nCANCEL a").starts_with("OK\nERR held ")
    expect send("later", "SHOW a") == "OK 1\na taken technician=ann parts=bat,screen -- phone"

    expect send("later", "HELLO ann\nSCRAP s1 a screen\nCANCEL a") == "OK\nOK\nOK 0"
    expect send("later", "SHOW b").starts_with("OK 1\nb parked ")
    expect send("later", "STOCK") == "OK 2\nbat free=1 reserved=0\nscreen free=0 reserved=0"
  })
}

test "anyone can cancel a job that holds no parts, has only woken or is past its lease" {
  with_server(() => {
    send_as("ann", ["ADD c phone", "TAKE c"])
    expect send("desk", "CANCEL c") == "OK 0"

    send_as("ann", ["DELIVER n1 screen", "ADD a phone", "TAKE a", "PARK a screen"])
    send_as("bob", ["ADD b phone", "TAKE b", "PARK b screen"])
    expect send("desk", "CANCEL a") == "OK 1\nb woken technician=bob"

    send_as("bob", ["TAKE b"])
    move_clock(4h)
    expect send("desk", "CANCEL b") == "OK 0"
    expect send("desk", "STOCK") == "OK 1\nscreen free=1 reserved=0"
  })
}

test "a CANCEL that races with DONE never gives away the job's part" {
  with_server(() => {
    start_job("screen", "screen")
    send_as("bob", ["ADD b phone", "TAKE b", "PARK b screen"])
    requests = [("ann", "DONE a"), ("bob", "CANCEL a"), ("desk", "CANCEL a")]
    replies =
      simulate(only: [], () => tasks.map(requests, ((name, request)) => send(name, request)))

    expect replies[0] == "OK"
    expect replies[1..].all(it => it.starts_with("ERR held ") or it.starts_with("ERR closed "))
    expect send("desk", "STOCK") == "OK 1\nscreen free=0 reserved=0"
  })
}

// ## Waiting for a job

test "a woken job is delivered to the technician who parked it" {
  with_server(() => {
    send_as("ann", ["ADD t1 phone", "TAKE", "PARK t1 screen"])
    for name in ["bob", "ann", "cy"] { start_waiting(name) }
    simulate(only: [], () => send_as("stores", ["DELIVER n1 screen"]))
    expect receive("ann") == "OK 1\nt1 taken technician=ann parts=screen -- phone"
    expect receive("bob") == "" and receive("cy") == ""
  })
}

test "if its technician has gone, a woken job is delivered to another when its time is up" {
  with_server(() => {
    send_as("ann", ["ADD t1 phone", "TAKE", "PARK t1 screen"])
    for name in ["ann", "bob"] { start_waiting(name) }
    close("ann")
    wait(30s)
    send_as("stores", ["DELIVER n1 screen"])

    wait(15m - 5s)
    expect receive("bob") == ""
    wait(5s)
    expect receive("bob") == "OK 1\nt1 taken technician=bob parts=screen -- phone"
  })
}

test "a waiting technician gets an abandoned job, even if the clock jumps" {
  with_server(() => {
    send_as("ann", ["ADD t1 phone", "TAKE"])
    start_waiting("bob")
    move_clock(4h)
    wait(1m)
    expect receive("bob") == "OK 1\nt1 taken technician=bob -- phone"
  })
}

test "each new job goes to one of those who are waiting, and the others go on waiting" {
  with_server(() => {
    technicians = ["ann", "bob"]
    for name in technicians { start_waiting(name) }
    for ticket in ["t1", "t2"] {
      simulate(only: [], () => send_as("desk", ["ADD {ticket} phone"]))
      replies = technicians.map(name => receive(name)).sorted()
      expect replies[0] == "" and replies[1].starts_with("OK 1\n{ticket} taken ")
    }
  })
}

test "every change that frees a job delivers it to the technician who is waiting" {
  request = each("RELEASE t2", "REPLY t1 declined", "RETURN t2 screen", "CANCEL t2")
  with_server(() => {
    send_as("bob", ["DELIVER n1 screen", "ADD t2 phone", "TAKE", "PARK t2 screen", "TAKE"])
    send_as("ann", ["ADD t1 phone", "TAKE", "PARK t1 screen | @declined"])

    // The wait may begin before the change, during it or after it.
    (early, _) =
      simulate(only: [], () => tasks.all(() => send("ann", "WAIT"), () => send("bob", request)))
    ticket = if request == "RELEASE t2" { "t2" } else { "t1" }
    expect (early + receive("ann")).starts_with("OK 1\n{ticket} taken technician=ann ")
  })
}

test "an idle connection is closed after 12 hours, but a wait goes on" {
  with_server(() => {
    send_as("bob", [])
    start_waiting("ann")
    wait(13h)
    expect write_bytes("bob", "", 1s).is_closed()
    send_as("desk", ["ADD t1 phone"])
    expect receive("ann") == "OK 1\nt1 taken technician=ann -- phone"
  })
}

test "the next line ends a wait, and then no job is taken" {
  with_server(() => {
    start_waiting("ann")
    expect send("ann", "ADD t1 phone") == "OK 0\nOK"
    expect send("desk", "JOBS") == "OK 1\nt1 ready -- phone"
  })
}

// ## Options

// Expects ann's hold on t1, which has just begun, to last that long to within two seconds.
fn expect_hold_of(period: Duration) {
  send_as("bob", [])
  move_clock(period - 2s)
  expect send("bob", "TAKE t1").starts_with("ERR held ")
  move_clock(2s)
  expect send("bob", "TAKE t1").starts_with("OK 1\nt1 taken technician=bob ")
}

test "a taken job is held for --lease, which is four hours by default" {
  (flag, lease) = each(("--keep=1m", 4h), ("--lease=10s", 10s), ("--lease=8760h", 8760h))
  with_server(() => {
    restart_with([flag])
    send_as("ann", ["ADD t1 phone", "TAKE"])
    expect_hold_of(lease)
  })
}

test "a woken job is held for --keep, which is 15 minutes by default" {
  (flag, keep) = each(("--lease=1m", 15m), ("--keep=10s", 10s), ("--keep=8760h", 8760h))
  with_server(() => {
    restart_with([flag])
    send_as("ann", ["ADD t1 phone", "TAKE", "PARK t1 screen", "DELIVER n1 screen"])
    expect_hold_of(keep)
  })
}

test "with --keep 0s, anyone may take a job as soon as it wakes" {
  with_server(() => {
    restart_with(["--keep", "0s"])
    send_as("ann", ["ADD t1 phone", "TAKE", "PARK t1 screen", "DELIVER n1 screen"])
    send_as("bob", [])
    expect send("bob", "TAKE") == "OK 1\nt1 taken technician=bob parts=screen -- phone"
  })
}

test "a period that's out of range is refused" {
  flag = each("--lease=999ms", "--lease=8761h", "--keep=-1s", "--keep=8761h")
  scenarios.run(main, autostart: false, () => {
    outcome = run_command("--listen 127.0.0.1:8090 {flag}")
    expect outcome.exit_code == 2 and outcome.stderr.contains(flag.cut('=').0)
  })
}

test "each --data folder has its own shop, and the default is data" {
  with_server(() => {
    expect send("desk", "ADD t1 phone") == "OK"
    restart_with(["--data", "other"])
    expect send("second", "JOBS") == "OK 0"
    restart_with(["--data", "data"])
    expect send("third", "JOBS") == "OK 1\nt1 ready -- phone"
  })
}
