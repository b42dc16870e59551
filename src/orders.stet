// What suppliers owe the shop. It's kept apart from the shelf, so that a part that's only on order
// can't be taken for one that's here. Other modules can't write its tables.
import server/store
import ./names { OrderName, Part }
import ./parts { Parts }
import ./rejection { Rejection }

const max_open_orders = 10_000

pub data Order {
  number: Int,     // Orders are numbered as they're placed.
  since: Moment,   // When it was placed.
  ordered: Parts,  // What it first asked for, by which a repeat is known.
  owed: Parts,
}

pub fn Order.is_open(self) -> Bool { not @owed.is_empty() }

pub data OrderIndexes {
  open: store.Index<Int>,  // the order's number
}

pub OrderIndexes is store.Indexes<OrderName, Order> {
  fn add_keys(edit self, _name: OrderName, order: Order) {
    if order.is_open() { @open.add(order.number) }
  }
}

pub type OrderBook {
  // An order stays here after it's closed, so that its reference can't be used again.
  pub readonly orders: store.Table<OrderName, Order, store.InMemory, OrderIndexes> = store.Table(),

  // How many of each part are owed, over all orders.
  totals: store.Table<Part, Size> = store.Table(),
}

pub OrderBook is store.Tables

pub fn OrderBook.new() -> OrderBook { OrderBook {} }

pub fn OrderBook.order(self, name: OrderName) -> Order {
  @orders.get(name) else fail Rejection.no_such_order
}

pub fn OrderBook.on_order(self, part: Part) -> Size { @totals.get(part) else 0 }

pub fn OrderBook.place(edit self, name: OrderName, parts: Parts, now: Moment) {
  if @orders.get(name) is some(order) {
    if order.ordered != parts { fail Rejection.conflict }
    fail Rejection.duplicate
  }

  if @orders.all_by(it => it.open).count() >= max_open_orders { fail Rejection.too_many_orders }
  @orders.insert(name, Order {
    number: @orders.size() + 1,
    since: now,
    ordered: parts,
    owed: parts,
  })

  for part, count in parts { @totals.put(part, @on_order(part) + count) }
}

fn OrderBook.open_order(self, name: OrderName) -> Order {
  order = @order(name)
  if not order.is_open() { fail Rejection.order_closed }
  order
}

// Takes these parts off what the order is owed. Any more than that are ignored.
pub fn OrderBook.take_off(edit self, name: OrderName, parts: Parts) {
  var order = @open_order(name)
  for part, count in parts {
    owed = order.owed.get(part) else continue
    @totals.put(part, @on_order(part) - min(count, owed))
    if count < owed { order.owed[part] = owed - count } else { order.owed.swap_remove(part) }
  }

  @orders.put(name, order)
}

// Gives up all that the order is owed of this part, or with none, of every part.
pub fn OrderBook.give_up(edit self, name: OrderName, chosen: Part?) {
  var parts = @open_order(name).owed
  if chosen is some(part) {
    parts = Map.of_pairs([(part, parts.get(part) else fail Rejection.short)])
  }

  @take_off(name, parts)
}
