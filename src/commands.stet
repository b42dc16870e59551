// Carries out the requests that change the shop, and words their replies.
part effects

import ./condition { Way }
import ./job { Hold, Status, Times }
import ./names { Note, OrderName, Part, Reply, Technician, Ticket }
import ./protocol { Command }
import ./queries
import ./shelf { Movement }
import ./shop { Shop }

pub fn run(edit shop: Shop, command: Command, times: Times) -> Text {
  // TAKE gives the job that it names, or else the first in the technician's queue.
  claim if succeeds and command is :take_job(technician, chosen) {
    match chosen else (old shop).next_for(technician, times.now) {
      some(ticket) => shop.is_on_bench(ticket, technician)
      none => identical(shop, old shop)
    }
  }

  // A command moves just the job that it's about, and other jobs can only wake.
  claim if succeeds { moves_just_its_job(shop, old shop, command, times) }

  // No command but REPLY gives a job a reply, and that gives just the one that it names.
  claim if succeeds { gives_just_its_reply(shop, old shop, command) }

  // A reply stops counting when its job wakes from a condition that names it, and only then.
  claim if succeeds { uses_up_just_named_replies(shop, old shop, command, times) }

  // Parts arrive only by DELIVER or RECEIVE, and leave only by WITHDRAW, SCRAP or DONE.
  claim if succeeds and (old shop).shelf.is_sound() {
    every part: Part {
      shop.shelf.on_hand(part) == (old shop).shelf.on_hand(part) + arrivals(command, old shop, part)
    }
  }

  // RETURN takes just the parts that it names from its job.
  claim if succeeds and command is :put_back(_, ticket, parts) {
    shop.has_returned(old shop, ticket, parts, times)
  }

  // Within its lease, a job that holds parts stays on its bench unless its technician says
  // otherwise. Any part that someone else takes from it leaves the shop, so nobody else gets it.
  claim if succeeds { spares_taken_jobs_parts(shop, old shop, command, times.now) }

  // A parked job loses parts only if it's canceled, or if the technician who parked it returns
  // or scraps them.
  claim if succeeds { spares_parked_jobs_parts(shop, old shop, command) }

  // A job that's ready or woken loses parts only if it's canceled, or if they're scrapped.
  claim if succeeds { spares_queued_jobs_parts(shop, old shop, command) }

  // Scrapped parts are gone. None becomes free or goes to another job, and no job or order changes.
  claim if succeeds and command is :scrap(_, _, ticket, parts) {
    shop.has_scrapped(old shop, ticket, parts)
  }

  // A note is never counted twice. It's recorded just as it was sent, and stays that way.
  claim if succeeds {
    match sent_note(command) {
      some((note, movement)) => shop.shelf.adds_note((old shop).shelf, note, movement)
      none => shop.shelf.keeps_notes((old shop).shelf)
    }
  }

  // An order is recorded just as it was sent, under a new reference, and stays that way.
  claim if succeeds {
    every name: OrderName {
      earlier = (old shop).book.orders.row(name)?.ordered
      if command is :order(placed, parts) and placed == name {
        earlier is none and identical(shop.book.orders.row(name)?.ordered, some(parts))
      } else {
        identical(shop.book.orders.row(name)?.ordered, earlier)
      }
    }
  }

  // What it's owed never grows, and falls only by what's received against it or dropped from it.
  claim if succeeds {
    every name: OrderName, part: Part {
      shop.book.owed(name, part) == still_owed(command, old shop, name, part)
    }
  }

  // A part that's only on order is never free or reserved.
  claim if succeeds and command is :order(_, _) | :give_up(_, _) {
    shop.keeps_jobs_and_parts(old shop)
  }

  // The totals that the shopping list goes by gain just what's ordered.
  claim if succeeds and command is :order(_, parts) {
    every part: Part {
      shop.book.on_order(part) == (old shop).book.on_order(part) + (parts.get(part) else 0)
    }
  }

  // A job has the description that it was added with.
  claim if succeeds {
    every ticket: Ticket {
      earlier = (old shop).jobs.row(ticket)?.description
      if command is :add(added, description) and added == ticket {
        earlier is none and shop.jobs.row(ticket)?.description == description
      } else {
        shop.jobs.row(ticket)?.description == earlier
      }
    }
  }

  // Just a repeat is called a duplicate, and any other use of its reference is a conflict.
  claim (fails :duplicate) == is_repeat(command, old shop)
  claim (fails :conflict) == is_conflict(command, old shop)

  // Together the shop's methods are too long for the prover to look inside unasked.
  proof {
    unfold Shop.add
    unfold Shop.give
    unfold Shop.release
    unfold Shop.complete
    unfold Shop.withdraw
  }

  match command {
    :add(ticket, description) => {
      shop.add(ticket, description, times.now)
      "OK"
    }
    :take_job(technician, chosen) => {
      ticket = chosen else shop.next_for(technician, times.now) else return queries.listing([])
      shop.give(ticket, technician, times)
      queries.listing([queries.describe(shop, ticket)])
    }
    :release(technician, ticket) => {
      shop.release(ticket, technician, times.now)
      "OK"
    }
    :park(technician, ticket, condition) => {
      shop.park(ticket, technician, condition, times)
      prove treats_jobs_rightly(shop, old shop, command, times)
      queries.listing([queries.describe(shop, ticket)])
    }
    :put_back(technician, ticket, parts) => {
      woken = shop.put_back(ticket, technician, parts, times)
      prove treats_jobs_rightly(shop, old shop, command, times)
      list_woken(shop, woken)
    }
    :complete(technician, ticket) => {
      shop.complete(ticket, technician, times.now)
      "OK"
    }
    :cancel(sender, ticket) => {
      woken = shop.cancel(ticket, sender, times)
      prove treats_jobs_rightly(shop, old shop, command, times)
      list_woken(shop, woken)
    }
    :reply(ticket, reply) => {
      woken = shop.record_reply(ticket, reply, times)
      prove treats_jobs_rightly(shop, old shop, command, times)
      list_woken(shop, woken)
    }
    :deliver(note, order, parts) => {
      woken = shop.deliver(note, order, parts, times)
      prove treats_jobs_rightly(shop, old shop, command, times)
      list_woken(shop, woken)
    }
    :withdraw(note, parts) => {
      shop.withdraw(note, parts, times.now)
      "OK"
    }
    :scrap(sender, note, ticket, parts) => {
      shop.scrap(note, ticket, sender, parts, times.now)
      "OK"
    }
    :order(name, parts) => {
      shop.order(name, parts, times.now)
      "OK"
    }
    :give_up(name, part) => {
      shop.give_up(name, part)
      "OK"
    }
  }
}

// These lines are short, since one delivery may wake every job in the shop.
fn list_woken(shop: Shop, tickets: [Ticket]) -> Text {
  claim never fails :duplicate | :conflict

  queries.listing(tickets.map(ticket => {
    technician = shop.job(ticket).technician() else panic("a job wakes for a technician")
    "{ticket} woken technician={technician}"
  }))
}
