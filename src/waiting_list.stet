// Finds places for the orders that are waiting.
import server/backend { Tx }
import server/members { Members }
import server/private_rows { Private }
import ../share/placing { Wanted }
import ../share/refusals
import ./ledger { OrderKey }
import ./notices
import ./sheet { NoRoom, metal_key }
import ./state { State, Waiting }
import ./waiting_rules { order_from, wish_of }

// Call this in the change that opens, reopens or edits a sheet, or takes orders off it. Then no
// later order or lock can come first, and a crash can't come between the two.
pub fn go_through(edit db: State, edit tx: Tx, sheet_id: Str) {
  placed = place_in_turn(edit db, tx.members, sheet_id)
  sheet = db.sheets.get(sheet_id) else panic("no sheet is deleted")
  for (owner_id, id) in placed {
    notices.tell_placed(edit tx, owner_id, sheet_id, sheet.terms.metal, sheet.cost_of(owner_id, id))
  }
}

// Returns the orders that got a place.
fn place_in_turn(edit db: State, accounts: Members, sheet_id: Str) -> List<OrderKey> {
  metal = db.sheets.get(sheet_id)?.terms.metal else panic("no sheet is deleted")
  var placed = List<OrderKey>()
  for id in db.waiting.all_with_key(it => it.metal, metal_key(metal)).keys() {
    stored = db.waiting.get(id) else panic("each has one turn")
    if accounts.get(stored.owner)?.disabled == true { continue }
    if try_on(edit db, sheet_id, id, stored) {
      db.waiting.remove(id)
      placed.push((stored.owner, id))
    }
  }

  placed
}

// Makes it an order on that sheet, under the same id, or else returns false and changes nothing.
pub fn try_on(edit db: State, sheet_id: Str, id: Str, stored: Private<Waiting>) -> Bool {
  var sheet = db.sheets.get(sheet_id) else panic("no sheet is deleted")
  wish = wish_of(stored)
  if not wish.suits(sheet) { return false }
  if sheet.pieces.size + wish.quantity > refusals.most_pieces { return false }
  wanted = Wanted { blank: wish.blank, quantity: wish.quantity }
  sheet.add_order(id, stored.owner, wanted) catch NoRoom(_) { return false }
  db.sheets.put(sheet_id, sheet)
  db.orders.insert((stored.owner, id), order_from(stored, sheet_id))
  true
}
