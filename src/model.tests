// Compares the shop with a slow, plain model, over long runs of random requests. The model calls
// none of the shop's code. It keeps a condition as a tree, and looks at every job after every step.
import random
import ./helpers { TestShop, keep, lease }

const part_names: List<Text> = ["a", "b", "c"]
const reply_names: List<Text> = ["x", "y", "z"]
const technicians: List<Text> = ["ann", "bob", "cy"]
const senders: List<Text> = technicians + ["desk"]
const descriptions: List<Text> = ["old phone", "Old phone", "old  phone"]

// ## Conditions

type Tree = part(Text, Int) | reply(Text) | all(List<Tree>) | any(List<Tree>)

fn Tree.written(self) -> Text {
  match self {
    :part(name, count) => "{count}*{name}"
    :reply(name) => "@{name}"
    :all(trees) => "({trees.map(tree => tree.written()).join(" & ")})"
    :any(trees) => "({trees.map(tree => tree.written()).join(" | ")})"
  }
}

fn Tree.names(self, reply: Str) -> Bool { @written().contains("@{reply}") }

// Takes single units from `have` until all the goals are met, backtracking over the choices.
// Returns what's left.
fn meet(goals: [Tree], have: [Text], said: [Text]) -> List<Text>? {
  goal = goals.first() else return some(copy have)
  rest = goals[1..]
  match goal {
    :part(name, count) => {
      var left = copy have
      for _ in 0..count { _ = left.remove(try left.find(name)) }
      meet(rest, left, said)
    }
    :reply(name) => {
      if not said.has(name) { return none }
      meet(rest, have, said)
    }
    :all(trees) => meet(trees + rest, have, said)
    :any(trees) => trees.filter_map(tree => meet([tree] + rest, have, said)).first()
  }
}

// The units that each answered way needs, in the order that the ways were written.
fn Tree.answered_ways(self, said: [Text]) -> List<List<Text>> {
  match self {
    :part(name, count) => [List.filled(count, name)]
    :reply(name) => if said.has(name) { [[]] } else { [] }
    :any(trees) => trees.flat_map(tree => tree.answered_ways(said))
    :all(trees) => {
      first = trees.first() else return [[]]
      endings = Tree.all(trees[1..]).answered_ways(said)
      first.answered_ways(said).flat_map(way => endings.map(ending => way + ending))
    }
  }
}

// ## The model

data ModelJob {
  description: Text,
  status: Text = "ready",
  technician: Text = "",
  until: Moment = Moment.epoch(),
  condition: Tree = :all([]),
  parts: List<Text> = [],
  said: List<Text> = [],
  used: List<Text> = [],
}

fn ModelJob.is_open(self) -> Bool { not (@status is "done" | "canceled") }

// Tickets count down, so that sorting by ticket can't pass for sorting by age.
fn ticket(position: Int) -> Text { "t{999 - position}" }

type NoteKind = deliver | receive(order: Int) | withdraw | scrap(job: Int)

data ModelNote { reference: Int, kind: NoteKind, units: List<Text>, sender: Text = "desk" }

data ModelOrder { ordered: List<Text>, owed: List<Text> }

fn order_name(position: Int) -> Text { "po{999 - position}" }

data Model {
  jobs: List<ModelJob> = [],
  shelf: List<Text> = [],  // an item for each free unit
  notes: List<ModelNote> = [],
  orders: List<ModelOrder> = [],
  now: Moment = Moment.epoch(),
}

fn copies(units: [Text], name: Str) -> Int { units.count(unit => unit == name) }

// Returns the tickets that woke.
fn Model.settle(edit self) -> List<Text> {
  var woken = List<Text>()
  for i in 0..@jobs.size {
    edit job = @jobs[i]
    if job.status != "parked" { continue }
    left = meet([job.condition], @shelf, job.said) else continue

    for name in part_names {
      job.parts.grow_by(copies(@shelf, name) - copies(left, name), name)
    }

    job.used += job.said.filter(name => job.condition.names(name))
    job.said.retain(name => not job.used.has(name))
    job.status = "woken"
    job.until = @now + keep
    @shelf = left
    woken.push(ticket(i))
  }

  woken
}

fn Model.next_for(self, name: Str) -> Int? {
  lapsed = List.filled_by(@jobs.size, i => i).filter(i => {
    @jobs[i].status is "taken" | "woken" and @jobs[i].until <= @now
  })

  @jobs.find_where(job => job.status == "taken" and job.technician == name)
    else @jobs.find_where(job => job.status == "woken" and job.technician == name)
    else lapsed.min_by(i => @jobs[i].until)
    else @jobs.find_where(job => job.status == "ready")
}

fn Model.owed(self) -> List<Text> { @orders.flat_map(order => copy order.owed) }

// Tries every quantity of every part.
fn Model.advice(self, limit: Int) -> List<Text> {
  var best = List<(Int, Int, Text)>()
  for name in part_names {
    outcomes = List.filled_by(limit + 1, quantity => {
      var trial = copy self
      trial.shelf.grow_by(quantity, name)
      (-trial.settle().size, quantity, copy name)
    })

    if outcomes.sorted()[0].0 < 0 { best.push(outcomes.sorted()[0]) }
  }

  best.sorted().map(((wakes, quantity, name)) => {
    owed = copies(@owed(), name)
    "{name} quantity={quantity} wakes={-wakes}" + if owed > 0 { " ordered={owed}" } else { "" }
  })
}

// Takes what it can of these units from `have`, and returns the rest.
fn take_units(edit have: List<Text>, units: [Text]) -> List<Text> {
  var lacking = List<Text>()
  for unit in units {
    if have.find(unit) is some(at) { _ = have.swap_remove(at) } else { lacking.push(unit) }
  }

  lacking
}

// Follows README.md's three steps, and returns an item for each unit to buy.
fn Model.shopping(self) -> List<Text> {
  var list = List<Text>()
  loop {
    size_before = list.size
    var have = @shelf + @owed() + list
    for job in @jobs {
      if job.status != "parked" { continue }
      ways = job.condition.answered_ways(job.said)
      lacks =
        ways.map(way => part_names.sum(name => max(copies(way, name) - copies(have, name), 0)))
      fewest = lacks.min() else continue
      list += take_units(edit have, ways[lacks.find(fewest) else panic("it's one of them")])
    }

    if list.size == size_before { return list }
  }
}

fn Model.unanswered(self) -> List<Text> {
  var tickets = List<Text>()
  for i, job in @jobs {
    if job.status == "parked" and job.condition.answered_ways(job.said).is_empty() {
      tickets.push(ticket(i))
    }
  }

  tickets
}

type Step =
  | add(Int, Text)
  | take_next(Text)
  | take_chosen(Text, Int)
  | release(Text, Int)
  | park(Text, Int, Tree)
  | put_back(Text, Int, Text)
  | complete(Text, Int)
  | cancel(Text, Int)
  | reply(Int, Text)
  | note(ModelNote)
  | order(Int, List<Text>)
  | give_up(Int, Text?)

fn Model.has_taken(self, name: Str, i: Int) -> Bool {
  @jobs[i].status == "taken" and @jobs[i].technician == name
}

fn Model.has_taken_or_parked(self, name: Str, i: Int) -> Bool {
  @jobs[i].status is "taken" | "parked" and @jobs[i].technician == name
}

fn Model.may_take(self, name: Str, i: Int) -> Bool {
  job = @jobs[i]
  is_available = job.status == "ready"
    or (job.status is "taken" | "woken" and (job.technician == name or job.until <= @now))
  is_available and every other in 0..@jobs.size { other == i or not @has_taken(name, other) }
}

fn Model.may_cancel(self, name: Str, i: Int) -> Bool {
  job = @jobs[i]
  is_held = job.status == "taken" and not job.parts.is_empty() and @now < job.until
  job.is_open() and (job.technician == name or not is_held)
}

fn Model.give(edit self, name: Str, i: Int) {
  @jobs[i] = ModelJob { ..@jobs[i], status: "taken", technician: name, until: @now + lease }
}

// The error for a step that repeats an earlier one, or reuses its reference.
fn Model.reuse_error(self, step: Step) -> Text? {
  is_repeat = match step {
    :add(i, description) => (try @jobs.get(i)).description == description
    :note(note) => {
      first = try @notes.first_where(it => it.reference == note.reference)
      first.kind == note.kind and first.units.sorted() == note.units.sorted()
    }
    :order(i, units) => (try @orders.get(i)).ordered.sorted() == units.sorted()
    :reply(i, name) if @jobs[i].is_open() and (@jobs[i].said + @jobs[i].used).has(name) => true
    else => return none
  }

  if is_repeat { "ERR duplicate" } else { "ERR conflict" }
}

// Returns whether the note is allowed.
fn Model.move_parts(edit self, note: ModelNote) -> Bool {
  match note.kind {
    :deliver => @shelf += note.units
    :receive(i) => {
      if i >= @orders.size or @orders[i].owed.is_empty() { return false }
      _ = take_units(edit @orders[i].owed, note.units)
      @shelf += note.units
    }
    :withdraw => {
      @shelf = meet(note.units.map(unit => Tree.part(unit, 1)), @shelf, []) else return false
    }
    :scrap(i) => {
      if i >= @jobs.size or not @jobs[i].is_open() { return false }
      if @jobs[i].status == "parked" and @jobs[i].technician != note.sender { return false }
      var kept = copy @jobs[i].parts
      if not take_units(edit kept, note.units).is_empty() { return false }
      @jobs[i].parts = kept
    }
  }

  true
}

// Returns whether the step is allowed.
fn Model.apply(edit self, step: Step) -> Bool {
  if @reuse_error(step) is not none { return false }
  match step {
    :add(_, description) => @jobs.push(ModelJob { description })
    :take_next(name) => if @next_for(name) is some(i) { @give(name, i) }
    :take_chosen(name, i) => {
      if not @may_take(name, i) { return false }
      @give(name, i)
    }
    :release(name, i) => {
      if not @has_taken(name, i) { return false }
      @jobs[i].status = "ready"
    }
    :park(name, i, condition) => {
      if not @has_taken_or_parked(name, i) { return false }
      if @jobs[i].used.any(reply => condition.names(reply)) { return false }
      @jobs[i] = ModelJob { ..@jobs[i], status: "parked", condition }
    }
    :put_back(name, i, part) => {
      if not @has_taken_or_parked(name, i) { return false }
      at = @jobs[i].parts.find(part) else return false
      @shelf.push(@jobs[i].parts.remove(at))
    }
    :complete(name, i) => {
      if not @has_taken(name, i) { return false }
      @jobs[i] = ModelJob { ..@jobs[i], status: "done", parts: [] }
    }
    :cancel(name, i) => {
      if not @may_cancel(name, i) { return false }
      @shelf += @jobs[i].parts
      @jobs[i] = ModelJob { ..@jobs[i], status: "canceled", parts: [] }
    }
    :reply(i, name) => {
      if not @jobs[i].is_open() { return false }
      @jobs[i].said.push(name)
    }
    :note(note) => {
      if not @move_parts(note) { return false }
      @notes.push(note)
    }
    :order(_, units) => @orders.push(ModelOrder { ordered: units, owed: units })
    :give_up(i, part) => {
      if i >= @orders.size { return false }
      kept = @orders[i].owed.filter(unit => part is some(name) and unit != name)
      if kept == @orders[i].owed { return false }
      @orders[i].owed = kept
    }
  }

  true
}

// ## The comparison

fn pick(edit rng: random.Rng, names: [Text]) -> Text { names[rng.below(names.size)] }

fn random_tree(edit rng: random.Rng, depth: Int) -> Tree {
  match rng.below(if depth == 0 { 5 } else { 14 }) {
    0 => :reply(pick(edit rng, reply_names))
    1..=4 => :part(pick(edit rng, part_names), 1 + rng.below(3))
    5..=10 => :all([random_tree(edit rng, depth - 1), random_tree(edit rng, depth - 1)])
    else => :any([random_tree(edit rng, depth - 1), random_tree(edit rng, depth - 1)])
  }
}

fn random_units(edit rng: random.Rng, most: Int) -> List<Text> {
  List.filled_by(1 + rng.below(most), _ => pick(edit rng, part_names))
}

// The same note in another order, or one that differs from it just a little, from any sender.
fn random_echo(edit rng: random.Rng, take note: ModelNote) -> ModelNote {
  rng.shuffle(edit note.units)
  note.sender = pick(edit rng, senders)
  match rng.below(9) {
    0 => note.kind = if note.kind is :deliver { :withdraw } else { :deliver }
    1 => note.units.push(pick(edit rng, part_names))
    2 => note.units[0] = pick(edit rng, part_names)
    3 if note.units.size > 1 => _ = note.units.pop()
    4 => note.kind = :receive(rng.below(3))
    5 => note.kind = :scrap(rng.below(3))
    else => {}
  }

  note
}

fn Model.holders(self) -> List<Int> {
  List.filled_by(@jobs.size, i => i).filter(i => not @jobs[i].parts.is_empty())
}

// A RETURN of a part that some job holds. Usually that's a parked job, and its technician sends it.
fn random_return(edit rng: random.Rng, model: Model, anyone: Str) -> Step? {
  holders = model.holders()
  parked = holders.filter(i => model.jobs[i].status == "parked")
  candidates = if rng.below(3) == 0 { holders } else { parked }
  i = try rng.choice(candidates)
  name = if rng.below(4) == 0 { anyone } else { model.jobs[i].technician[..] }
  :put_back(name, i, pick(edit rng, model.jobs[i].parts))
}

// Usually this names a job that holds parts, and some of those parts, though maybe too many.
fn random_scrap(edit rng: random.Rng, model: Model) -> Step {
  any_job = rng.below(model.jobs.size + 1)
  i = if rng.below(6) == 0 { any_job } else { rng.choice(model.holders()) else any_job }
  held = model.jobs.get(i)?.parts else []
  names = if held.is_empty() or rng.below(6) == 0 { part_names } else { held }
  units = List.filled_by(1 + rng.below(2), _ => pick(edit rng, names))
  sender = pick(edit rng, senders)
  :note(ModelNote { reference: model.notes.size, kind: :scrap(i), units, sender })
}

// Usually this is about one of the latest orders, and sometimes about one that hasn't been placed.
fn random_order_step(edit rng: random.Rng, model: Model) -> Step {
  i = max(model.orders.size - rng.below(4), 0)
  units = random_units(edit rng, 4)
  match rng.below(12) {
    0..=2 => :order(model.orders.size, units)
    3 => :order(i, units)
    4 => :order(i, model.orders.get(i)?.ordered.reversed() else units)
    5 => :give_up(i, none)
    6 | 7 => :give_up(i, units[0])
    else => :note(ModelNote { reference: model.notes.size, kind: :receive(i), units })
  }
}

// The kinds of step, and how often each is drawn.
table Draw         | weight: Int {
  add              | 4
  take_next        | 8
  release          | 1
  park             | 8
  return_any_part  | 2
  complete         | 1
  cancel           | 1
  reply            | 3
  deliver          | 3
  withdraw         | 1
  reuse_note       | 3
  reuse_ticket     | 1
  return_held_part | 3
  park_on_one_part | 4
  order_step       | 9
  scrap            | 3
  cancel_on_bench  | 1
  take_chosen      | 3
}

const draws: List<Draw> = Draw.all.flat_map(draw => List.filled(draw.weight, draw))

// Most steps are about the job that the technician has, so that most are allowed.
fn random_step(edit rng: random.Rng, model: Model) -> Step {
  if model.jobs.is_empty() { return :add(0, pick(edit rng, descriptions)) }
  name = pick(edit rng, technicians)
  any_job = rng.below(model.jobs.size)
  own = model.jobs.find_where(job => job.status == "taken" and job.technician == name)
  i = if rng.below(8) == 0 { any_job } else { own else any_job }
  reference = model.notes.size
  match draws[rng.below(draws.size)] {
    :add => :add(model.jobs.size, pick(edit rng, descriptions))
    :take_next => :take_next(name)
    :release => :release(name, i)
    :park => :park(name, i, random_tree(edit rng, 3))
    :return_any_part => :put_back(name, i, pick(edit rng, part_names))
    :complete => :complete(name, i)
    :cancel => :cancel(pick(edit rng, senders), any_job)
    :reply => :reply(any_job, pick(edit rng, reply_names))
    :deliver => :note(ModelNote { reference, kind: :deliver, units: random_units(edit rng, 4) })
    :withdraw => :note(ModelNote { reference, kind: :withdraw, units: random_units(edit rng, 2) })
    :reuse_note => {
      if model.notes.is_empty() { return :take_chosen(name, any_job) }
      earlier = model.notes[rng.below(model.notes.size)]
      :note(random_echo(edit rng, earlier))
    }
    :reuse_ticket => :add(any_job, pick(edit rng, descriptions))
    :return_held_part => random_return(edit rng, model, name) else :take_next(name)
    :park_on_one_part => :park(name, i, :part(pick(edit rng, part_names), 1))
    :order_step => random_order_step(edit rng, model)
    :scrap => random_scrap(edit rng, model)
    :cancel_on_bench => {
      on_benches = model.holders().filter(it => model.jobs[it].status == "taken")
      :cancel(pick(edit rng, senders), rng.choice(on_benches) else return :take_next(name))
    }
    :take_chosen => :take_chosen(name, any_job)
  }
}

fn ModelNote.written(self) -> Text {
  parts = @units.join(" ")
  match @kind {
    :deliver => "DELIVER n{@reference} {parts}"
    :receive(i) => "RECEIVE n{@reference} {order_name(i)} {parts}"
    :withdraw => "WITHDRAW n{@reference} {parts}"
    :scrap(i) => "SCRAP n{@reference} {ticket(i)} {parts}"
  }
}

fn send_step(edit shop: TestShop, step: Step) -> Text {
  match step {
    :add(i, description) => shop.send("desk", "ADD {ticket(i)} {description}")
    :take_next(name) => shop.send(name, "TAKE")
    :take_chosen(name, i) => shop.send(name, "TAKE {ticket(i)}")
    :release(name, i) => shop.send(name, "RELEASE {ticket(i)}")
    :park(name, i, condition) => shop.send(name, "PARK {ticket(i)} {condition.written()}")
    :put_back(name, i, part) => shop.send(name, "RETURN {ticket(i)} {part}")
    :complete(name, i) => shop.send(name, "DONE {ticket(i)}")
    :cancel(name, i) => shop.send(name, "CANCEL {ticket(i)}")
    :reply(i, name) => shop.send("desk", "REPLY {ticket(i)} {name}")
    :note(note) => shop.send(note.sender, note.written())
    :order(i, units) => shop.send("desk", "ORDER {order_name(i)} {units.join(" ")}")
    :give_up(i, part) => shop.send("desk", "DROP {order_name(i)} {part else ""}")
  }
}

fn expect_same(shop: TestShop, model: Model) {
  shelf = shop.shop.shelf
  for name in part_names { expect shelf.free(name) == copies(model.shelf, name) }
  for i, expected in model.jobs {
    job = shop.shop.job(ticket(i))
    expect job.stage().name == expected.status
    if expected.status is "taken" | "parked" | "woken" {
      expect job.technician() == expected.technician
    }

    if expected.status is "taken" | "woken" { expect job.hold()?.until == expected.until }
    expect job.replies.keys().sorted() == expected.said.sorted()
    expect job.used_replies.keys().sorted() == expected.used.sorted()
    expect shelf.reserved_for(ticket(i)).flat_map(it => List.filled(it.count, it.part))
      == expected.parts.sorted()
  }
}

fn expect_same_orders(edit shop: TestShop, model: Model) {
  for name in part_names {
    expect shop.shop.book.on_order(name) == copies(model.owed(), name)
  }

  var lines = List<Text>()
  for i, order in model.orders {
    items = part_names.filter(name => order.owed.has(name)).map(name => {
      count = copies(order.owed, name)
      if count == 1 { copy name } else { "{count}*{name}" }
    })

    if not items.is_empty() { lines.push("{order_name(i)} owed={items.join(",")}") }
  }

  expect shop.send("desk", "ORDERS").lines()[1..].join("\n") == lines.join("\n")
}

fn tickets_in(reply: Str) -> List<Text> { reply.lines()[1..].map(line => copy line.cut(' ').0) }

fn expect_same_shopping(edit shop: TestShop, model: Model) {
  list = model.shopping()
  lines =
    part_names.filter(name => list.has(name)).map(name => "{name} quantity={copies(list, name)}")
  expect shop.send("desk", "SHOPPING").lines()[1..].join("\n") == lines.join("\n")
  expect tickets_in(shop.send("desk", "JOBS unanswered")) == model.unanswered()

  // No job needs a spare. It's there because a request has to name some part.
  var delivered = copy shop, ordered = copy shop
  delivered.send_all("desk", ["DELIVER all spare {(list + model.owed()).join(" ")}"])
  expect tickets_in(delivered.send("desk", "JOBS parked")) == model.unanswered()
  ordered.send_all("desk", ["ORDER all spare {list.join(" ")}"])
  expect ordered.send("desk", "SHOPPING") == "OK 0"
}

test "the shop agrees with a plain model" (seed: u64) {
  set_time_limit(120s)
  var rng = random.new(seed), shop = TestShop {}, model = Model {}
  for number in 0..195 {
    shop.now += [0s, 0s, 0s, 5m, keep, 1h][rng.below(6)]
    model.now = shop.now

    step = random_step(edit rng, model)
    reply = send_step(edit shop, step)
    reuse_error = if reply is "ERR duplicate" | "ERR conflict" { some(copy reply) } else { none }
    expect reuse_error == model.reuse_error(step)
    expect reply.starts_with("OK") == model.apply(step)
    woken = model.settle()
    lines = reply.lines().filter(line => line.contains(" woken "))
    expect lines.map(line => copy line.cut(' ').0) == woken

    expect_same(shop, model)
    expect_same_orders(edit shop, model)
    if number % 15 == 14 {
      expect_same_shopping(edit shop, model)
      limit = 1 + rng.below(20)
      expect shop.send("desk", "ADVISE {limit}").lines()[1..].join("\n")
        == model.advice(limit).join("\n")
    }
  }
}

// Orders that many of `b`, and parks a job on each condition.
fn expect_same_list(ordered: Int, conditions: [Tree]) {
  var shop = TestShop {}, model = Model {}
  var steps: List<Step> = [:order(0, List.filled(ordered, "b"))]
  for i, condition in conditions {
    steps += [:add(i, "phone"), :take_chosen("ann", i), :park("ann", i, condition)]
  }

  for step in steps {
    expect send_step(edit shop, step).starts_with("OK") and model.apply(step)
    _ = model.settle()
  }

  expect_same_shopping(edit shop, model)
}

// The older jobs can make do with `b`, but prefer the `a` that's bought for the youngest.
test "a shopping list that takes many rounds agrees with the model" (seed: u64) {
  set_time_limit(120s)
  var rng = random.new(seed)
  jobs = 1 + rng.below(80)
  ordered = 1 + rng.below(3 * jobs)
  conditions = List.filled_by(jobs, i => {
    choice = Tree.any([:part("a", 1 + rng.below(2)), :part("b", 1 + rng.below(2))])
    is_odd = i >= jobs - 2 or rng.below(20) == 0
    if is_odd { random_tree(edit rng, 2) } else { Tree.all([:part("c", 1), choice]) }
  })

  expect_same_list(ordered, conditions)
}

// As the `a`s grow one by one, jobs that want a few take them, and then lose them to older jobs.
test "a shopping list whose jobs change their minds agrees with the model" (seed: u64) {
  set_time_limit(120s)
  var rng = random.new(seed)
  jobs = 1 + rng.below(25)
  var conditions = List.filled_by(jobs, _ => {
    var choices: List<Tree> = [:part("a", 1 + rng.below(8)), :part("b", 1 + rng.below(8))]
    if rng.below(5) == 0 { choices.reverse() }
    Tree.all([:part("c", 1), :any(choices)])
  })

  conditions.push(:part("a", 1 + rng.below(3)))
  expect_same_list(1 + rng.below(8 * jobs), conditions)
}
