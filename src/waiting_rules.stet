// What a waiting order asks for, and how one change may put it on its list or take it off.
// `State.rules` applies these to every change.
import server/private_rows { Private }
import ../share/geometry { Blank }
import ../share/measures { Price }
import ../share/placing { Quantity }
import ../share/shares
import ../share/terms { Metal }
import ./ledger { OrderKey, booking_of, is_removed }
import ./sheet { Piece, Sheet, metal_key, ordered_area }
import ./state { Order, State, Waiting }

pub const most_for_a_member = 10
pub const most_for_a_metal = 50

// The part of a waiting order that decides where it may go. `joined_from` is a sheet's id.
pub data WaitingNeeds {
  metal: Metal,
  blank: Blank,
  quantity: Quantity,
  limit: Price,
  joined_from: Text,
}

// This leaves out the part's name and the note. The rest is private too, so no query may show it.
pub fn needs_of(stored: Private<Waiting>) -> WaitingNeeds {
  Waiting { order, metal, limit } =
    stored.read(private_rows.read_as(stored.owner)) else panic("its owner can read it")
  WaitingNeeds {
    metal,
    blank: order.blank,
    quantity: order.quantity,
    limit,
    joined_from: order.sheet_id,
  }
}

// The order that it becomes on that sheet, which has the same owner and is just as private.
pub fn order_from(stored: Private<Waiting>, sheet_id: Str) -> Private<Order> {
  waiting = stored.read(private_rows.read_as(stored.owner)) else panic("its owner can read it")
  Private(stored.owner, Order { ..waiting.order, sheet_id })
}

// Whether nothing but a lack of room could keep it off this sheet.
pub fn WaitingNeeds.suits(self, sheet: Sheet) -> Bool {
  sheet.stage is :open
    and metal_key(sheet.terms.metal) == metal_key(@metal)
    and shares.cost_of(sheet.terms, @blank.area() * @quantity, @quantity) <= @limit
}

pub fn count_for_member(db: State, member_id: Str) -> Int {
  db.waiting.count_by(it => it.owner, member_id)
}

pub fn count_for_metal(db: State, metal: Str) -> Int {
  db.waiting.count_by(it => it.metal, metal_key(metal))
}

pub fn is_within_limits(db: State, stored: Private<Waiting>) -> Bool {
  count_for_member(db, stored.owner) <= most_for_a_member
    and count_for_metal(db, needs_of(stored).metal) <= most_for_a_metal
}

// Whether the change took this order off its list, and it wasn't an order already.
pub fn has_left(before: State, after: State, key: OrderKey) -> Bool {
  before.waiting.get(key.1)?.owner == key.0
    and not after.waiting.has(key.1)
    and not before.orders.has(key)
}

pub fn had_waited(before: State, after: State, piece: Piece) -> Bool {
  has_left(before, after, (piece.owner_id, piece.order_id))
}

// Unless its owner withdraws it, it becomes just the order that they asked for, which is either
// removed with a reason or on a sheet that suits it. The ledger sees that its pieces are all there.
pub fn leaves_fairly(user_id: Str, before: State, after: State, id: Str) -> Bool {
  stored = before.waiting.get(id) else return true
  if after.waiting.has(id) { return true }
  key: OrderKey = (stored.owner, id)
  (none, some(order)) = (before.orders.get(key), after.orders.get(key)) else return key.0 == user_id
  sheet_id = booking_of(order).sheet_id
  if order != order_from(stored, sheet_id) { return false }
  is_removed(after, key)
    or (after.sheets.get(sheet_id) is some(sheet) and needs_of(stored).suits(sheet))
}

// `suits` goes by the size that was asked for. This is about what its owner is then charged.
pub proof fn it_costs_no_more_than_its_limit(sheet: Sheet, key: OrderKey, needs: WaitingNeeds) {
  spec theirs = sheet.pieces.filter(piece => piece.belongs_to(key.0, key.1))

  require needs.suits(sheet) and sheet.is_safe_to_cut()
  require theirs.size == needs.quantity and every piece in theirs { piece.blank == needs.blank }

  claim sheet.cost_of(key.0, key.1) <= needs.limit

  areas_add_up(theirs, needs.blank)
}

proof fn areas_add_up(pieces: [Piece], blank: Blank) {
  require every piece in pieces { piece.blank == blank }
  claim ordered_area(pieces) == blank.area() * pieces.size

  if pieces.size > 0 { areas_add_up(pieces[..pieces.size - 1], blank) }
}
