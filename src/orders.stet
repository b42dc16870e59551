// What suppliers owe the shop. It's kept apart from the shelf, so that a part that's only on order
// can't be taken for one that's here. Other modules can't write its tables.
import server/store
import ./names { OrderName, Part }
import ./parts { Parts }
import ./rejection { Rejection }

const max_open_orders = 10_000

pub data Order {
  number: Int,     // Orders are numbered as they're placed.
  since: Moment,   // When it was placed.
  ordered: Parts,  // What it first asked for, by which a repeat is known.
  owed: Parts,
}

pub fn Order.is_open(self) -> Bool { not @owed.is_empty() }

pub data OrderIndexes {
  open: store.Index<Int>,  // the order's number
}

pub OrderIndexes is store.Indexes<OrderName, Order> {
  fn add_keys(edit self, _name: OrderName, order: Order) {
    if order.is_open() { @open.add(order.number) }
  }
}

pub type OrderBook {
  // An order stays here after it's closed, so that its reference can't be used again.
  pub readonly orders: store.Table<OrderName, Order, store.InMemory, OrderIndexes> = store.Table(),

  // How many of each part are owed, over all orders.
  totals: store.Table<Part, Size> = store.Table(),
}

pub OrderBook is store.Tables

pub spec fn OrderBook.owed(self, name: OrderName, part: Part) -> Int {
  @orders.row(name)?.owed.get(part) else 0
}

// How many of a part are owed, counting order by order.
spec fn OrderBook.all_owed(self, part: Part) -> Int {
  @orders.sum(order => order.owed.get(part) else 0)
}

// Each part's total agrees with the orders.
pub spec fn OrderBook.is_sound(self) -> Bool {
  every part: Part { @on_order(part) == @all_owed(part) }
}

pub fn OrderBook.new() -> OrderBook {
  claim result.is_sound()

  OrderBook {}
}

pub fn OrderBook.order(self, name: OrderName) -> Order {
  @orders.get(name) else fail Rejection.no_such_order
}

pub fn OrderBook.on_order(self, part: Part) -> Size { @totals.get(part) else 0 }

// Whether the order was placed with just these totals.
pub spec fn OrderBook.is_repeat(self, name: OrderName, parts: Parts) -> Bool {
  @orders.row(name) is some(order)
    and every part: Part { order.ordered.get(part) == parts.get(part) }
}

pub spec fn OrderBook.is_conflict(self, name: OrderName, parts: Parts) -> Bool {
  @orders.row(name) is not none and not @is_repeat(name, parts)
}

// Whether the only change is that this order is new, and is owed just these parts.
pub spec fn OrderBook.has_placed(self, was: OrderBook, name: OrderName, parts: Parts) -> Bool {
  was.orders.row(name) is none
    and @orders.differs_only_at(was.orders, name)
    and @orders.row(name) is some(order)
    and identical(order.ordered, parts)
    and identical(order.owed, parts)
    and every part: Part {
      @on_order(part) == was.on_order(part) + (parts.get(part) else 0)
    }
}

pub fn OrderBook.place(edit self, name: OrderName, parts: Parts, now: Moment) {
  claim (fails :duplicate) == (old self).is_repeat(name, parts)
  claim (fails :conflict) == (old self).is_conflict(name, parts)
  claim if succeeds { @has_placed(old self, name, parts) }
  claim if (old self).is_sound() { @is_sound() }

  if @orders.get(name) is some(order) {
    if order.ordered != parts { fail Rejection.conflict }
    fail Rejection.duplicate
  }

  if @orders.all_by(it => it.open).count() >= max_open_orders { fail Rejection.too_many_orders }
  @orders.insert(name, Order {
    number: @orders.size() + 1,
    since: now,
    ordered: parts,
    owed: parts,
  })

  for part, count in parts {
    invariant every it: Part {
      @on_order(it)
        == (old self).on_order(it) + if _rest.has(it) { 0 } else { parts.get(it) else 0 }
    }

    @totals.put(part, @on_order(part) + count)
  }
}

fn OrderBook.open_order(self, name: OrderName) -> Order {
  order = @order(name)
  if not order.is_open() { fail Rejection.order_closed }
  order
}

// Whether the only change to the orders is that this one is owed that many fewer, down to none.
pub spec fn OrderBook.has_taken_off(
  self,
  was: OrderBook,
  name: OrderName,
  count: pure fn(Part) -> Int,
) -> Bool {
  @orders.differs_only_at(was.orders, name)
    and identical(@orders.row(name)?.ordered, was.orders.row(name)?.ordered)
    and every part: Part {
      @owed(name, part) == max(was.owed(name, part) - count(part), 0)
    }
}

// Takes these parts off what the order is owed. Any more than that are ignored.
pub fn OrderBook.take_off(edit self, name: OrderName, parts: Parts) {
  claim if (old self).is_sound() { @is_sound() }
  claim if succeeds {
    @has_taken_off(old self, name, part => parts.get(part) else 0)
  }

  claim never fails :duplicate | :conflict

  var order = @open_order(name)
  for part, count in parts {
    invariant every it: Part {
      was_owed = (old self).owed(name, it)
      taken = if _rest.has(it) { 0 } else { min(parts.get(it) else 0, was_owed) }
      (order.owed.get(it) else 0) == was_owed - taken
        and @on_order(it) == (old self).on_order(it) - taken
    }

    owed = order.owed.get(part) else continue
    @totals.put(part, @on_order(part) - min(count, owed))
    if count < owed { order.owed[part] = owed - count } else { order.owed.swap_remove(part) }
  }

  @orders.put(name, order)
}

pub spec fn OrderBook.has_given_up(self, was: OrderBook, name: OrderName, chosen: Part?) -> Bool {
  @has_taken_off(was, name, part => {
    if chosen is none or chosen == part { was.owed(name, part) } else { 0 }
  })
}

// Gives up all that the order is owed of this part, or with none, of every part.
pub fn OrderBook.give_up(edit self, name: OrderName, chosen: Part?) {
  claim if (old self).is_sound() { @is_sound() }
  claim if succeeds { @has_given_up(old self, name, chosen) }
  claim never fails :duplicate | :conflict

  var parts = @open_order(name).owed
  if chosen is some(part) {
    parts = Map.of_pairs([(part, parts.get(part) else fail Rejection.short)])
  }

  @take_off(name, parts)
}
