// What ties each saved order to its pieces. `State.invariants` tests this of the rows that a
// release starts with, and `State.rules` proves that every mutation keeps it true.
import server/private_rows { Private }
import ../share/geometry { Blank }
import ./sheet { Piece, Sheet }
import ./sheet_rules { pieces_of }
import ./state { Order, Removal, State }

// The owner's id, and then the order's.
pub type OrderKey = (Text, Text)

// The part of an order that its sheet shows to every member.
pub data Booking { sheet_id: Text, blank: Blank, quantity: Int }

// Any code may call this, since it leaves out the part's name and the note.
pub fn booking_of(stored: Private<Order>) -> Booking {
  order = stored.read(private_rows.read_as(stored.owner)) else panic("its owner can read it")
  Booking { sheet_id: order.sheet_id, blank: order.blank, quantity: order.quantity }
}

pub spec fn is_balanced(db: State) -> Bool {
  every sheet_id: Text {
    every key: OrderKey {
      agrees(db, key, sheet_id, pieces_of(db.sheets.row(sheet_id)))
    }
  }
    and every key: OrderKey {
      if is_removed(db, key) { db.orders.has(key) }
    }
}

pub proof fn a_new_server_is_balanced() { claim is_balanced(State {}) }

// A sheet has all of an order's pieces if the order is for that sheet and hasn't been removed, and
// otherwise it has none of them.
fn agrees(db: State, key: OrderKey, sheet_id: Str, pieces: [Piece]) -> Bool {
  count = pieces.count(piece => piece.belongs_to(key.0, key.1))
  stored = db.orders.get(key) else return count == 0
  booking = booking_of(stored)
  if booking.sheet_id != sheet_id or is_removed(db, key) { return count == 0 }
  count == booking.quantity
    and pieces.all(piece => not piece.belongs_to(key.0, key.1) or piece.blank == booking.blank)
}

pub fn is_removed(db: State, key: OrderKey) -> Bool { db.removals.get(key.1)?.owner == key.0 }

// ## Testing it

pub fn all_rows_agree(db: State) -> Bool {
  claim if result { is_balanced(db) }

  (sheets, orders) = (db.sheets.all().to_list(), db.orders.all().to_list())
  removals = db.removals.all().to_list()
  if not sheets.all(((id, sheet)) => all_agree(db, id, sheet.pieces, sheet.pieces)) { return false }
  if not orders.all(((key, stored)) => order_agrees(db, key, stored)) { return false }
  if not removals.all(((id, removal)) => removal_agrees(db, id, removal)) { return false }

  proof testing_every_row_is_enough(db)
  true
}

// A change to any of three tables could part an order from its pieces.
pub fn edited_rows_agree(before: State, after: State) -> Bool {
  sheets_agree = after.sheets.all_changes(before.sheets, (id, was, now) => {
    pieces = pieces_of(now)
    all_agree(after, id, pieces, pieces) and all_agree(after, id, pieces_of(was), pieces)
  })

  orders_agree = after.orders.all_changes(before.orders, (key, was, now) => {
    order_agrees(after, key, now) and (was is none or order_agrees(after, key, was))
  })

  removals_agree = after.removals.all_changes(before.removals, (id, was, now) => {
    removal_agrees(after, id, now) and removal_agrees(after, id, was)
  })

  sheets_agree and orders_agree and removals_agree
}

// Tests the orders that the `listed` pieces belong to, on a sheet that has `pieces`.
fn all_agree(db: State, sheet_id: Str, listed: [Piece], pieces: [Piece]) -> Bool {
  listed.all(piece => agrees(db, (piece.owner_id, piece.order_id), sheet_id, pieces))
}

// `stored` is the order's row as it was, or as it is now.
fn order_agrees(db: State, key: OrderKey, stored: Private<Order>?) -> Bool {
  sheet_id = booking_of(stored else return not is_removed(db, key)).sheet_id
  agrees(db, key, sheet_id, pieces_of(db.sheets.get(sheet_id)))
}

fn removal_agrees(db: State, order_id: Str, removal: Private<Removal>?) -> Bool {
  key: OrderKey = (removal?.owner else return true, order_id)
  order_agrees(db, key, db.orders.get(key))
}

// ## Lemmas

pub proof fn an_order_adds_its_pieces(before: State, after: State, key: OrderKey, sheet_id: Text) {
  spec was = pieces_of(before.sheets.row(sheet_id))
  spec now = pieces_of(after.sheets.row(sheet_id))

  require after.sheets.differs_only_at(before.sheets, sheet_id)
  require after.orders.differs_only_at(before.orders, key) and not before.orders.has(key)
  require identical(after.removals, before.removals)
  require was.size <= now.size and now[..was.size] == was
  require after.orders.row(key) is some(stored)
    and booking_of(stored).sheet_id == sheet_id
    and booking_of(stored).quantity == now.size - was.size
    and every piece in now[was.size..] {
      piece.belongs_to(key.0, key.1) and piece.blank == booking_of(stored).blank
    }

  claim if is_balanced(before) { is_balanced(after) }

  if is_balanced(before) {
    added = now[was.size..]
    prove now == was + added
    prove every other: OrderKey { agrees(after, other, sheet_id, now) } by {
      prove agrees(before, other, sheet_id, was)
      count_join(was, added, piece => piece.belongs_to(other.0, other.1))
      prove added.count(piece => piece.belongs_to(other.0, other.1))
        == if other == key { added.size } else { 0 }
      cases other == key
    }

    prove every id: Text {
      every other: OrderKey { agrees(after, other, id, pieces_of(after.sheets.row(id))) }
    } by {
      cases id == sheet_id
    }
  }
}

pub proof fn a_piece_has_an_order(db: State, sheet_id: Text, piece: Piece) {
  require is_balanced(db) and pieces_of(db.sheets.row(sheet_id)).has(piece)
  claim db.orders.has((piece.owner_id, piece.order_id))

  prove agrees(db, (piece.owner_id, piece.order_id), sheet_id, pieces_of(db.sheets.row(sheet_id)))
}

pub proof fn a_members_orders_go_with_their_pieces(
  before: State,
  after: State,
  owner_id: Text,
  sheet_id: Text,
) {
  spec was = pieces_of(before.sheets.row(sheet_id))
  spec now = pieces_of(after.sheets.row(sheet_id))

  require after.sheets.differs_only_at(before.sheets, sheet_id)
  require identical(after.orders, before.orders)
  require now == was.filter(piece => piece.owner_id != owner_id)
  require every id: Text {
    if was.any(piece => piece.belongs_to(owner_id, id)) {
      after.removals.row(id)?.owner == owner_id and not before.removals.has(id)
    } else {
      identical(after.removals.row(id), before.removals.row(id))
    }
  }

  claim if is_balanced(before) { is_balanced(after) }

  if is_balanced(before) {
    prove every id: Text {
      every key: OrderKey { agrees(after, key, id, pieces_of(after.sheets.row(id))) }
    }
  }
}

proof fn testing_every_row_is_enough(db: State) {
  require every id: Text {
    if db.sheets.row(id) is some(sheet) { all_agree(db, id, sheet.pieces, sheet.pieces) }
  }

  require every key: OrderKey {
    if db.orders.row(key) is some(stored) { order_agrees(db, key, stored) }
  }

  require every id: Text {
    if db.removals.row(id) is some(removal) { removal_agrees(db, id, removal) }
  }

  claim is_balanced(db)

  prove every id: Text {
    every key: OrderKey { agrees(db, key, id, pieces_of(db.sheets.row(id))) }
  } by {
    pieces = pieces_of(db.sheets.row(id))
    prove all_agree(db, id, pieces, pieces)
    if pieces.first_where(piece => piece.belongs_to(key.0, key.1)) is some(piece) {
      prove (piece.owner_id, piece.order_id) == key
    }
  }

  prove every key: OrderKey {
    if is_removed(db, key) { db.orders.has(key) }
  } by {
    prove removal_agrees(db, key.1, db.removals.row(key.1))
  }
}
