// The parts that the shop has. Other modules can't write its tables.
import server/store
import ./names { Note, Part }
import ./parts { Parts }
import ./rejection { Rejection }

pub type Units = Int where 0 <= it <= 1_000_000_000

pub data Stock { on_hand: Units = 0 }

pub type Shelf {
  pub readonly stock: store.Table<Part, Stock> = store.Table(),

  // When each delivery or withdrawal was recorded, so that one that's sent again isn't counted
  // twice.
  notes: store.Table<Note, Moment> = store.Table(),
}

pub Shelf is store.Tables

pub fn Shelf.new() -> Shelf { Shelf {} }

fn Shelf.stock_of(self, part: Part) -> Stock { @stock.get(part) else Stock {} }

pub fn Shelf.free(self, part: Part) -> Units { @stock_of(part).on_hand }

fn Shelf.record_note(edit self, note: Note, now: Moment) {
  if @notes.has(note) { fail Rejection.duplicate }
  @notes.insert(note, now)
}

pub fn Shelf.deliver(edit self, note: Note, parts: Parts, now: Moment) {
  @record_note(note, now)
  for part, count in parts {
    stock = @stock_of(part)
    on_hand = Units.of(stock.on_hand + count) else fail Rejection.too_many_parts
    @stock.put(part, Stock { ..stock, on_hand })
  }
}

pub fn Shelf.withdraw(edit self, note: Note, parts: Parts, now: Moment) {
  @record_note(note, now)
  for part, count in parts {
    if count > @free(part) { fail Rejection.short }
    stock = @stock_of(part)
    @stock.put(part, Stock { ..stock, on_hand: stock.on_hand - count })
  }
}
