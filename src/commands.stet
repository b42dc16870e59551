// Carries out the requests that change the shop, and words their replies.
import ./job { Times }
import ./protocol { Command }
import ./queries
import ./shop { Shop }

pub fn run(edit shop: Shop, command: Command, times: Times) -> Text {
  match command {
    :add(ticket, description) => {
      shop.add(ticket, description, times.now)
      "OK"
    }
    :take_job(technician, chosen) => {
      ticket = chosen else shop.next_for(technician, times.now) else return queries.listing([])
      shop.give(ticket, technician, times)
      queries.listing([queries.describe(shop, ticket)])
    }
    :release(technician, ticket) => {
      shop.release(ticket, technician, times.now)
      "OK"
    }
    :complete(technician, ticket) => {
      shop.complete(ticket, technician, times.now)
      "OK"
    }
    :cancel(ticket) => {
      shop.cancel(ticket, times.now)
      "OK"
    }
    :deliver(note, parts) => {
      shop.deliver(note, parts, times.now)
      "OK"
    }
    :withdraw(note, parts) => {
      shop.withdraw(note, parts, times.now)
      "OK"
    }
  }
}
