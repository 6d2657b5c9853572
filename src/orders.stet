// A member's own orders.
import calls { Seen }
import server/backend { Tx, User }
import server/private_rows { Private }
import ../share/placing { Wanted }
import ../share/refusals
import ../share/terms { Note, Offer }
import ./access
import ./sheet { NoRoom }
import ./state { Order, State }

pub type Label = state.Label

// The server chooses the places from the layout as it is now, so a screen that's behind can't put a
// piece on top of another. `seen` is the metal and the price that the member was shown.
export mutation place(
  user: User,
  edit db: State,
  edit tx: Tx,
  sheet_id: Text,
  seen: Seen<Offer>,
  wanted: Wanted,
  label: Label,
  note: Note = "",
) {
  var sheet = access.sheet(db, sheet_id)
  sheet.check_is_open()
  seen.check_unchanged(sheet.terms.offer())
  if sheet.pieces.size + wanted.quantity > refusals.most_pieces {
    fail calls.invalid(refusals.too_many_pieces)
  }

  id = tx.new_id()
  sheet.add_order(id, user.id, wanted) catch NoRoom(room) {
    fail calls.invalid(
      "{refusals.no_room(wanted, room.fitting)} Someone may have just taken it, so nothing was ordered."
    )
  }

  db.sheets.put(sheet_id, sheet)
  order = Order { sheet_id, blank: wanted.blank, quantity: wanted.quantity, label, note }
  db.orders.insert((user.id, id), Private(user.id, order))
}
