// Answers the requests that only read.
import ./advice { best_purchases }
import ./condition { Way }
import ./job { Job, Stage }
import ./names { OrderName, Part, Ticket }
import ./parts { item_text }
import ./protocol { Query }
import ./shelf { Shelf }
import ./shop { Shop }
import ./shopping { shopping_list }

const lines_per_page = 100
const purchases_listed = 10

pub fn run(shop: Shop, query: Query) -> Text {
  listing(match query {
    :show(ticket) => [describe(shop, ticket)]
    :jobs(stage, after) => page_of_jobs(shop, stage, after).map(ticket => describe(shop, ticket))
    :unanswered_jobs(after) => page_of_unanswered(shop, after).map(ticket => describe(shop, ticket))
    :stock(after) => page_of_stock(shop, after)
    :advise(limit) => best_purchases(shop, limit).first_items(purchases_listed).map(purchase => {
      "{purchase.part} quantity={purchase.quantity} wakes={purchase.wakes}"
        + ordered_field(shop, purchase.part)
    })
    :orders(after) => page_of_orders(shop, after)
    :shopping(after) => page_of_shopping(shop, after)
  })
}

pub fn listing(lines: [Text]) -> Text {
  var reply = "OK {lines.size}"
  for line in lines { reply.add("\n{line}") }
  reply
}

// The number of the job that a page comes after.
fn last_listed(shop: Shop, after: Ticket?) -> Int {
  if after is some(ticket) { shop.job(ticket).number } else { 0 }
}

fn page_of_jobs(shop: Shop, stage: Stage?, after: Ticket?) -> List<Ticket> {
  last = last_listed(shop, after)
  name =
    stage?.name else return shop.jobs.all_by(it => it.open).after(last).limit(lines_per_page).keys()
  shop.jobs.all_by(it => it.stage).under(name).after((name, last)).limit(lines_per_page).keys()
}

fn page_of_unanswered(shop: Shop, after: Ticket?) -> List<Ticket> {
  shop.jobs.all_by(it => it.unanswered).after(last_listed(shop, after)).limit(lines_per_page).keys()
}

fn page_of_stock(shop: Shop, after: Part?) -> List<Text> {
  page = shop.shelf.stock.all().after(after else "").limit(lines_per_page).to_list()
  page.map(((part, stock)) => {
    "{part} free={shop.shelf.free(part)} reserved={stock.reserved}{ordered_field(shop, part)}"
  })
}

fn ordered_field(shop: Shop, part: Part) -> Text {
  count = shop.book.on_order(part)
  if count == 0 { "" } else { " ordered={count}" }
}

fn page_of_orders(shop: Shop, after: OrderName?) -> List<Text> {
  last = if after is some(name) { shop.book.order(name).number } else { 0 }
  page = shop.book.orders.all_by(it => it.open).after(last).limit(lines_per_page).to_list()
  page.map(((name, order)) => {
    owed = order.owed.keys().sorted().map(part => item_text(part, order.owed[part]))
    "{name} since={order.since} owed={owed.join(",")}"
  })
}

fn page_of_shopping(shop: Shop, after: Part?) -> List<Text> {
  list = shopping_list(shop)
  parts = list.keys().filter(part => part > (after else "")).sorted()
  parts.first_items(lines_per_page).map(part => "{part} quantity={list[part]}")
}

// A job's line leaves out the fields that are empty. Only its description can have spaces.
pub fn describe(shop: Shop, ticket: Ticket) -> Text {
  claim never fails :duplicate | :conflict

  job = shop.job(ticket)
  var line = "{ticket} {job.stage().name} since={job.since}"
  if job.technician() is some(technician) { line.add(" technician={technician}") }
  add_list(
    edit line,
    "parts",
    shop.shelf.reserved_for(ticket).map(it => item_text(it.part, it.count)),
  )
  add_list(edit line, "replies", job.replies.keys())
  add_list(edit line, "used_replies", job.used_replies.keys())
  if job.status is :parked(_, condition) {
    line.add(" needs={condition.text}")
    shortfalls = condition.ways.map(way => missing(way, job, shop.shelf))
    nearest = shortfalls.min_by(items => items.size) else panic("a condition has a way to be met")
    add_list(edit line, "missing", nearest)
  }

  "{line} -- {job.description}"
}

// What would have to arrive for the job to wake in this way.
fn missing(way: Way, job: Job, shelf: Shelf) -> List<Text> {
  var items = List<Text>()
  for part, count in way.parts {
    shortfall = count - shelf.free(part)
    if shortfall > 0 { items.push(item_text(part, shortfall)) }
  }

  items + way.replies.difference(job.replies).map(reply => "@{reply}")
}

fn add_list(edit line: Text, label: Str, items: [Text]) {
  if not items.is_empty() { line.add(" {label}={items.join(",")}") }
}
