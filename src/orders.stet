// A member's own orders.
import calls { Seen }
import server/backend { Tx, User }
import server/private_rows { Private }
import ../share/placing { Wanted }
import ../share/refusals
import ../share/terms { Note, Offer }
import ./access
import ./sheet { NoRoom }
import ./state { Order, State }

pub type Label = state.Label

// The server chooses the places from the layout as it is now, so a screen that's behind can't put a
// piece on top of another. `seen` is the metal and the price that the member was shown.
export mutation place(
  user: User,
  edit db: State,
  edit tx: Tx,
  sheet_id: Text,
  seen: Seen<Offer>,
  wanted: Wanted,
  label: Label,
  note: Note = "",
) {
  var sheet = access.sheet(db, sheet_id)
  seen.check_unchanged(sheet.terms.offer())
  if sheet.pieces.size + wanted.quantity > refusals.most_pieces {
    fail calls.invalid(refusals.too_many_pieces)
  }

  id = tx.new_id()
  sheet.add_order(id, user.id, wanted) catch NoRoom(room) {
    fail calls.invalid(
      "{refusals.no_room(wanted, room.fitting)} Someone may have just taken it, so nothing was ordered."
    )
  }

  db.sheets.put(sheet_id, sheet)
  order = Order { sheet_id, blank: wanted.blank, quantity: wanted.quantity, label, note }
  db.orders.insert((user.id, id), Private(user.id, order))
}

// The other pieces stay where they are, and the room that's freed is listed as a space.
export mutation withdraw(user: User, edit db: State, id: Text) {
  order = access.order(db, user, user.id, id) else fail calls.not_found("You have no such order.")
  if db.removals.has(id) {
    fail calls.invalid("A steward has already removed that order.")
  }

  var sheet = access.sheet(db, order.sheet_id)
  sheet.remove_order(user.id, id)
  db.sheets.put(order.sheet_id, sheet)
  db.orders.remove((user.id, id))
}
