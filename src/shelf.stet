// The parts that the shop has. Other modules can't write its tables.
part notes

import server/store
import ./names { Note, OrderName, Part, Ticket }
import ./parts { Parts }
import ./rejection { Rejection }

pub type Units = Int where 0 <= it <= 1_000_000_000

// A reserved part counts as on hand until its job is done.
pub data Stock { on_hand: Units = 0, reserved: Units = 0 } where reserved <= on_hand

pub data Reservation { part: Part, count: Units }

pub type Shelf {
  pub readonly stock: store.Table<Part, Stock> = store.Table(),
  pub readonly reservations: store.Table<(Ticket, Part), Reservation> = store.Table(),
  notes: store.Table<Note, Entry> = store.Table(),
}

pub Shelf is store.Tables

// How many of a part are reserved, counting job by job.
spec fn Shelf.promised(self, part: Part) -> Int {
  @reservations.sum(reservation => if reservation.part == part { reservation.count } else { 0 })
}

pub spec fn Shelf.on_hand(self, part: Part) -> Int { @stock.row(part)?.on_hand else 0 }

pub spec fn Shelf.keeps_stock(self, was: Shelf) -> Bool {
  every part: Part { @on_hand(part) == was.on_hand(part) }
}

// Each part's reserved count agrees with its reservations, and each of those is under the right
// key.
pub spec fn Shelf.is_sound(self) -> Bool {
  (every part: Part { @promised(part) == (@stock.row(part)?.reserved else 0) })
    and every ticket: Ticket, part: Part {
      if @reservations.row((ticket, part)) is some(reservation) { reservation.part == part }
    }
}

// No part is reserved twice: jobs never hold more than there is, and only the rest is free.
pub proof fn nothing_is_reserved_twice(shelf: Shelf, part: Part) {
  require shelf.is_sound()
  claim shelf.promised(part) <= shelf.on_hand(part)
  claim shelf.free(part) == shelf.on_hand(part) - shelf.promised(part)
}

pub fn Shelf.new() -> Shelf {
  claim result.is_sound()

  Shelf {}
}

fn Shelf.stock_of(self, part: Part) -> Stock { @stock.get(part) else Stock {} }

pub fn Shelf.free(self, part: Part) -> Units {
  stock = @stock_of(part)
  stock.on_hand - stock.reserved
}

pub fn Shelf.reserved_for(self, ticket: Ticket) -> List<Reservation> {
  claim if @is_sound() {
    every part: Part {
      if @count_reserved(ticket, part) > 0 {
        any it in result { it.part == part }
      }
    }
  }

  @reservations.all().under(ticket).values()
}

pub fn Shelf.count_reserved(self, ticket: Ticket, part: Part) -> Units {
  @reservations.get((ticket, part))?.count else 0
}

pub fn Shelf.has_parts_for(self, ticket: Ticket) -> Bool {
  claim result == any part: Part { @count_reserved(ticket, part) > 0 }

  @reservations.all().under(ticket).values().any(it => it.count > 0)
}

// Gives each of these parts a row, if it has none, so that STOCK lists it.
pub fn Shelf.add_missing_rows(edit self, parts: Parts) {
  claim if (old self).is_sound() { @is_sound() }
  claim @keeps_stock(old self) and every part: Part { @free(part) == (old self).free(part) }

  for part, _ in parts {
    if not @stock.has(part) { @stock.put(part, Stock {}) }
  }
}

// ## Free parts

pub fn Shelf.deliver(edit self, parts: Parts) {
  claim if (old self).is_sound() { @is_sound() }
  claim if succeeds {
    every part: Part {
      @free(part) == (old self).free(part) + (parts.get(part) else 0)
        and @on_hand(part) == (old self).on_hand(part) + (parts.get(part) else 0)
    }
  }

  for part, count in parts {
    stock = @stock_of(part)
    on_hand = Units.of(stock.on_hand + count) else fail Rejection.too_many_parts
    @stock.put(part, Stock { ..stock, on_hand })
  }
}

pub fn Shelf.withdraw(edit self, parts: Parts) {
  claim if (old self).is_sound() { @is_sound() }
  claim if succeeds {
    every part: Part {
      @free(part) == (old self).free(part) - (parts.get(part) else 0)
    }
  }

  for part, count in parts {
    if count > @free(part) { fail Rejection.short }
    stock = @stock_of(part)
    @stock.put(part, Stock { ..stock, on_hand: stock.on_hand - count })
  }
}

// ## Reservations

// Whether every job but this one holds the parts that it did.
pub spec fn Shelf.keeps_others(self, was: Shelf, ticket: Ticket) -> Bool {
  every other: Ticket, part: Part {
    other == ticket or @count_reserved(other, part) == was.count_reserved(other, part)
  }
}

// This is the only function that edits a reservation, or a part's reserved count.
fn Shelf.set_reserved(edit self, ticket: Ticket, part: Part, count: Units) {
  claim if (old self).is_sound() { @is_sound() }
  claim @count_reserved(ticket, part) == count
  claim @reservations.differs_only_at(old @reservations, (ticket, part))
  claim @stock.differs_only_at(old @stock, part)
  claim @on_hand(part) == (old self).on_hand(part)
  claim @free(part) == (old self).free(part) + (old self).count_reserved(ticket, part) - count

  stock = @stock_of(part)
  @stock.put(part, Stock {
    ..stock,
    reserved: stock.reserved - @count_reserved(ticket, part) + count,
  })

  if count == 0 {
    @reservations.remove((ticket, part))
  } else {
    @reservations.put((ticket, part), Reservation { part, count })
  }
}

pub fn Shelf.reserve(edit self, ticket: Ticket, parts: Parts) {
  proved require every part, count in parts { count <= @free(part) }
  claim if (old self).is_sound() { @is_sound() }
  claim every part: Part {
    @free(part) == (old self).free(part) - (parts.get(part) else 0)
  }

  claim every part: Part {
    @count_reserved(ticket, part)
      == (old self).count_reserved(ticket, part) + (parts.get(part) else 0)
  }

  claim @keeps_others(old self, ticket)
  claim every part: Part { @on_hand(part) == (old self).on_hand(part) }

  for part, count in parts {
    invariant every other: Part {
      @free(other)
        == (old self).free(other) - if _rest.has(other) { 0 } else { parts.get(other) else 0 }
    }

    invariant every other: Part {
      @count_reserved(ticket, other)
        == (old self).count_reserved(ticket, other)
          + if _rest.has(other) { 0 } else { parts.get(other) else 0 }
    }

    @set_reserved(ticket, part, @count_reserved(ticket, part) + count)
  }
}

// Whether the only change is that this job has put back that many of each part.
pub spec fn Shelf.has_put_back(
  self,
  was: Shelf,
  ticket: Ticket,
  count: pure fn(Part) -> Int,
) -> Bool {
  @keeps_others(was, ticket) and every part: Part {
    @on_hand(part) == was.on_hand(part)
      and @free(part) == was.free(part) + count(part)
      and @count_reserved(ticket, part) == was.count_reserved(ticket, part) - count(part)
  }
}

// Makes some of a job's parts free again.
pub fn Shelf.put_back(edit self, ticket: Ticket, parts: Parts) {
  claim succeeds == every part, count in parts { count <= (old self).count_reserved(ticket, part) }
  claim if (old self).is_sound() { @is_sound() }
  claim if succeeds {
    @has_put_back(old self, ticket, part => parts.get(part) else 0)
  }

  for part, count in parts {
    invariant @has_put_back(old self, ticket, it => if _rest.has(it) {
      0
    } else {
      parts.get(it) else 0
    })

    left = Units.of(@count_reserved(ticket, part) - count) else fail Rejection.short
    @set_reserved(ticket, part, left)
  }
}

// Makes all of a job's parts free again, and returns their names.
pub fn Shelf.put_back_all(edit self, ticket: Ticket) -> List<Part> {
  claim if (old self).is_sound() {
    @is_sound() and every part: Part { @count_reserved(ticket, part) == 0 }
  }

  claim @has_put_back(old self, ticket, part => if result.has(part) {
    (old self).count_reserved(ticket, part)
  } else {
    0
  })

  parts = @reserved_for(ticket).map(reservation => reservation.part)
  for done, part in parts {
    invariant @has_put_back(old self, ticket, it => if parts[..done].has(it) {
      (old self).count_reserved(ticket, it)
    } else {
      0
    })

    @set_reserved(ticket, part, 0)
  }

  parts
}

// Whether the only change to the parts is that this many of each have left this job and the shop.
pub spec fn Shelf.has_written_off(
  self,
  was: Shelf,
  ticket: Ticket,
  count: pure fn(Part) -> Int,
) -> Bool {
  @keeps_others(was, ticket) and every part: Part {
    @on_hand(part) == was.on_hand(part) - count(part)
      and @free(part) == was.free(part)
      and @count_reserved(ticket, part) == was.count_reserved(ticket, part) - count(part)
  }
}

// Some of a job's parts leave the shop, and none becomes free.
pub fn Shelf.write_off(edit self, ticket: Ticket, parts: Parts) {
  claim succeeds == every part, count in parts { count <= (old self).count_reserved(ticket, part) }
  claim if (old self).is_sound() { @is_sound() }
  claim if succeeds {
    @has_written_off(old self, ticket, part => parts.get(part) else 0)
  }

  for part, count in parts {
    invariant @has_written_off(old self, ticket, it => if _rest.has(it) {
      0
    } else {
      parts.get(it) else 0
    })

    if count > @count_reserved(ticket, part) { fail Rejection.short }
    @remove_reserved(ticket, part, count)
  }
}

// A job's parts leave the shop in its device.
pub fn Shelf.use_up(edit self, ticket: Ticket) {
  claim if (old self).is_sound() { @is_sound() }
  claim every part: Part { @free(part) == (old self).free(part) }

  claim @keeps_others(old self, ticket)
  claim every part: Part {
    @count_reserved(ticket, part) <= (old self).count_reserved(ticket, part)
  }

  claim if (old self).is_sound() {
    every part: Part { @count_reserved(ticket, part) == 0 }
  }

  claim every part: Part {
    @on_hand(part) - @count_reserved(ticket, part)
      == (old self).on_hand(part) - (old self).count_reserved(ticket, part)
  }

  reservations = @reserved_for(ticket)
  for done, Reservation { part, .. } in reservations {
    invariant every i in 0..done { @count_reserved(ticket, reservations[i].part) == 0 }

    @remove_reserved(ticket, part, @count_reserved(ticket, part))
  }
}

fn Shelf.remove_reserved(edit self, ticket: Ticket, part: Part, count: Units) {
  @set_reserved(ticket, part, @count_reserved(ticket, part) - count)
  stock = @stock_of(part)
  @stock.put(part, Stock { ..stock, on_hand: stock.on_hand - count })
}
