// The parts that the shop has. Other modules can't write its tables.
import server/store
import ./names { Note, Part, Ticket }
import ./parts { Parts }
import ./rejection { Rejection }

pub type Units = Int where 0 <= it <= 1_000_000_000

// A reserved part counts as on hand until its job is done.
pub data Stock { on_hand: Units = 0, reserved: Units = 0 } where reserved <= on_hand

pub data Reservation { part: Part, count: Units }

pub type Shelf {
  pub readonly stock: store.Table<Part, Stock> = store.Table(),
  pub readonly reservations: store.Table<(Ticket, Part), Reservation> = store.Table(),

  // When each delivery or withdrawal was recorded, so that one that's sent again isn't counted
  // twice.
  notes: store.Table<Note, Moment> = store.Table(),
}

pub Shelf is store.Tables

pub fn Shelf.new() -> Shelf { Shelf {} }

fn Shelf.stock_of(self, part: Part) -> Stock { @stock.get(part) else Stock {} }

pub fn Shelf.free(self, part: Part) -> Units {
  stock = @stock_of(part)
  stock.on_hand - stock.reserved
}

pub fn Shelf.reserved_for(self, ticket: Ticket) -> List<Reservation> {
  @reservations.all().under(ticket).values()
}

fn Shelf.count_reserved(self, ticket: Ticket, part: Part) -> Units {
  @reservations.get((ticket, part))?.count else 0
}

// ## Deliveries and withdrawals

fn Shelf.record_note(edit self, note: Note, now: Moment) {
  if @notes.has(note) { fail Rejection.duplicate }
  @notes.insert(note, now)
}

pub fn Shelf.deliver(edit self, note: Note, parts: Parts, now: Moment) {
  @record_note(note, now)
  for part, count in parts {
    stock = @stock_of(part)
    on_hand = Units.of(stock.on_hand + count) else fail Rejection.too_many_parts
    @stock.put(part, Stock { ..stock, on_hand })
  }
}

pub fn Shelf.withdraw(edit self, note: Note, parts: Parts, now: Moment) {
  @record_note(note, now)
  for part, count in parts {
    if count > @free(part) { fail Rejection.short }
    stock = @stock_of(part)
    @stock.put(part, Stock { ..stock, on_hand: stock.on_hand - count })
  }
}

// ## Reservations

// Every one of the parts has to be free.
pub fn Shelf.reserve(edit self, ticket: Ticket, parts: Parts) {
  for part, count in parts {
    stock = @stock_of(part)
    @stock.put(part, Stock { ..stock, reserved: stock.reserved + count })
    @reservations.put((ticket, part), Reservation {
      part,
      count: @count_reserved(ticket, part) + count,
    })
  }
}

// Makes some of a job's parts free again.
pub fn Shelf.put_back(edit self, ticket: Ticket, part: Part, count: Units) {
  left = Units.of(@count_reserved(ticket, part) - count) else fail Rejection.short
  if left == 0 {
    @reservations.remove((ticket, part))
  } else {
    @reservations.put((ticket, part), Reservation { part, count: left })
  }

  stock = @stock_of(part)
  @stock.put(part, Stock { ..stock, reserved: stock.reserved - count })
}

// A job's parts leave the shop in its device.
pub fn Shelf.use_up(edit self, ticket: Ticket) {
  for Reservation { part, count } in @reserved_for(ticket) {
    @put_back(ticket, part, count)
    stock = @stock_of(part)
    @stock.put(part, Stock { ..stock, on_hand: stock.on_hand - count })
  }
}
