// Finds places for the orders that are waiting.
import server/private_rows { Private }
import ../share/placing { Wanted }
import ../share/refusals
import ./sheet { NoRoom }
import ./state { State, Waiting }
import ./waiting_rules { order_from, wish_of }

// Makes it an order on that sheet, under the same id, or else returns false and changes nothing.
pub fn try_on(edit db: State, sheet_id: Str, id: Str, stored: Private<Waiting>) -> Bool {
  var sheet = db.sheets.get(sheet_id) else panic("no sheet is deleted")
  wish = wish_of(stored)
  if not wish.suits(sheet) { return false }
  if sheet.pieces.size + wish.quantity > refusals.most_pieces { return false }
  wanted = Wanted { blank: wish.blank, quantity: wish.quantity }
  sheet.add_order(id, stored.owner, wanted) catch NoRoom(_) { return false }
  db.sheets.put(sheet_id, sheet)
  db.orders.insert((stored.owner, id), order_from(stored, sheet_id))
  true
}
