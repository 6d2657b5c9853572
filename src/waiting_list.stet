// Finds places for the orders that are waiting.
part proofs/waiting_list

import server/backend { Tx }
import server/members { Members }
import server/private_rows { Private }
import ../share/geometry { Plate, Rect }
import ../share/placing { Wanted, find_places }
import ../share/refusals
import ../share/rows { keeps_rows_apart }
import ./ledger { OrderKey, is_balanced }
import ./notices
import ./sheet { NoRoom, Piece, Sheet, metal_key }
import ./sheet_rules { joins_no_rows, pieces_of }
import ./state { State, Waiting }
import ./waiting_rules { WaitingNeeds, had_waited, has_left, order_from, needs_of }

// Call this in the change that opens, reopens or edits a sheet, or takes orders off it. Then no
// later order or lock can come first, and a crash can't come between the two.
pub fn go_through(edit db: State, edit tx: Tx, sheet_id: Str) {
  claim succeeds and only_places_waiting(old db, db, sheet_id)
  claim if is_balanced(old db) { is_balanced(db) }
  claim every id: Text { is_fair_to(old db, db, (old tx).members, sheet_id, id) }
  claim is_oldest_first(
    pieces_of((old db).sheets.row(sheet_id)).size,
    pieces_of(db.sheets.row(sheet_id)),
  )

  placed = place_in_turn(edit db, tx.members, sheet_id)
  sheet = db.sheets.get(sheet_id) else panic("no sheet is deleted")
  for (owner_id, id) in placed {
    notices.tell_placed(edit tx, owner_id, sheet_id, sheet.terms.metal, sheet.cost_of(owner_id, id))
  }
}

// Returns the orders that got a place.
fn place_in_turn(edit db: State, accounts: Members, sheet_id: Str) -> List<OrderKey> {
  claim succeeds and only_places_waiting(old db, db, sheet_id)
  claim if is_balanced(old db) { is_balanced(db) }
  claim every id: Text { is_fair_to(old db, db, accounts, sheet_id, id) }
  claim is_oldest_first(
    pieces_of((old db).sheets.row(sheet_id)).size,
    pieces_of(db.sheets.row(sheet_id)),
  )

  metal = db.sheets.get(sheet_id)?.terms.metal else panic("no sheet is deleted")
  var placed = List<OrderKey>()
  turns = db.waiting.all_with_key(it => it.metal, metal_key(metal)).keys()
  prove every i in 0..turns.size {
    every j in 0..i { turns[j] < turns[i] }
  }

  spec had = pieces_of(db.sheets.row(sheet_id)).size
  for done, id in turns {
    invariant only_places_waiting(old db, db, sheet_id)
    invariant if is_balanced(old db) { is_balanced(db) }
    invariant is_oldest_first(had, pieces_of(db.sheets.row(sheet_id)))
    invariant every i in 0..done { is_fair_to(old db, db, accounts, sheet_id, turns[i]) }
    invariant every other: Text {
      turns[..done].has(other) or identical(db.waiting.row(other), (old db).waiting.row(other))
    }

    invariant every piece in pieces_of(db.sheets.row(sheet_id))[had..] {
      turns[..done].has(piece.order_id)
    }

    stored = db.waiting.get(id) else panic("each has one turn")
    if accounts.get(stored.owner)?.disabled == true { continue }
    spec earlier = db
    prove every piece in pieces_of(db.sheets.row(sheet_id))[had..] { piece.order_id < id }
    if try_on(edit db, sheet_id, id, stored) {
      db.waiting.remove(id)
      placed.push((stored.owner, id))
      prove every i in 0..done { is_fair_to(old db, db, accounts, sheet_id, turns[i]) } by {
        prove is_fair_to(old db, earlier, accounts, sheet_id, turns[i]) and turns[i] < id
        if (earlier.sheets.row(sheet_id), db.sheets.row(sheet_id), (old db).waiting.row(turns[i]))
              is (some(was), some(now), some(other))
            and had_its_turn(had, was, turns[i], needs_of(other)) {
          later_orders_undo_no_turn(had, was, now, turns[i], needs_of(other))
        }
      }
    } else {
      prove is_fair_to(old db, db, accounts, sheet_id, id) by {
        if db.sheets.row(sheet_id) is some(sheet) and needs_of(stored).suits(sheet) {
          a_turn_is_had_now(had, sheet, id, needs_of(stored))
        }
      }
    }
  }

  placed
}

// Makes it an order on that sheet, under the same id, or else returns false and changes nothing.
pub fn try_on(edit db: State, sheet_id: Str, id: Str, stored: Private<Waiting>) -> Bool {
  claim succeeds
    and if result { is_placed(old db, db, sheet_id, id, stored) } else { identical(db, old db) }
  claim if is_balanced(old db) { is_balanced(db) }
  claim if succeeds and (old db).sheets.row(sheet_id) is some(was) {
    result
      == (needs_of(stored).suits(was) and has_room(was.terms.plate, was.places(), needs_of(stored)))
  }

  var sheet = db.sheets.get(sheet_id) else panic("no sheet is deleted")
  needs = needs_of(stored)
  if not needs.suits(sheet) { return false }
  if refusals.would_be_too_many(sheet.pieces.size, needs.quantity) { return false }
  wanted = Wanted { blank: needs.blank, quantity: needs.quantity }
  sheet.add_order(id, stored.owner, wanted) catch NoRoom(_) { return false }
  proof if db.sheets.row(sheet_id) is some(was) {
    sheet_rules.only_staying_rows_count(was, was, sheet)
  }

  db.sheets.put(sheet_id, sheet)
  db.orders.insert((stored.owner, id), order_from(stored, sheet_id))
  spec key = (stored.owner, id)
  proof ledger.an_order_adds_its_pieces(old db, db, key, sheet_id)
  true
}

// ## What placing does

// The sheet has gained pieces or none, and is otherwise as it was.
pub spec fn extends(was: Sheet, now: Sheet) -> Bool {
  had = was.pieces.size
  had <= now.pieces.size
    and now.pieces[..had] == was.pieces
    and (now.terms, now.stage, now.pickups) == (was.terms, was.stage, was.pickups)
    and (now.is_safe_to_cut() or not was.is_safe_to_cut())
    and keeps_rows_apart(was.places(), now.places(), was.terms.plate.gap)
    and if now.pieces.size == had {
      identical(now, was)
    } else {
      was.stage is :open
        and now.revision > was.revision
        and now.layout == was.layout + if was.is_reopened { 1 } else { 0 }
        and not now.is_reopened
    }
}

spec fn is_placed(
  before: State,
  after: State,
  sheet_id: Str,
  id: Str,
  stored: Private<Waiting>,
) -> Bool {
  (some(was), some(now)) =
    (before.sheets.row(sheet_id), after.sheets.row(sheet_id)) else return false
  key: OrderKey = (stored.owner, id)
  identical(after, State { ..before, sheets: after.sheets, orders: after.orders })
    and after.sheets.differs_only_at(before.sheets, sheet_id)
    and after.orders.differs_only_at(before.orders, key)
    and not before.orders.has(key)
    and identical(after.orders.row(key), some(order_from(stored, sheet_id)))
    and needs_of(stored).suits(was)
    and extends(was, now)
    and joins_no_rows(was, now)
    and now.pieces.size == was.pieces.size + needs_of(stored).quantity
    and every piece in now.pieces[was.pieces.size..] { piece.belongs_to(stored.owner, id) }
}

// All that has happened is that some waiting orders have become orders on a sheet that suits them.
pub spec fn only_places_waiting(before: State, after: State, sheet_id: Str) -> Bool {
  (some(was), some(now)) =
    (before.sheets.row(sheet_id), after.sheets.row(sheet_id)) else return false
  identical(after.names, before.names)
    and identical(after.removals, before.removals)
    and after.sheets.differs_only_at(before.sheets, sheet_id)
    and extends(was, now)
    and every piece in now.pieces[was.pieces.size..] { had_waited(before, after, piece) }
    and moves_only_waiting(before, after, sheet_id, was)
}

// The orders and the lists are as they were, but for waiting orders that are now on that sheet.
pub spec fn moves_only_waiting(before: State, after: State, sheet_id: Str, sheet: Sheet) -> Bool {
  every id: Text {
    identical(after.waiting.row(id), before.waiting.row(id))
      or (before.waiting.row(id) is some(stored)
        and has_left(before, after, (stored.owner, id))
        and needs_of(stored).suits(sheet)
        and identical(after.orders.row((stored.owner, id)), some(order_from(stored, sheet_id))))
  }
    and every key: OrderKey {
      identical(after.orders.row(key), before.orders.row(key)) or has_left(before, after, key)
    }
}

// The orders that were placed are on the sheet oldest first, so those that were ahead of this one
// end somewhere. There was no room for it beside those.
spec fn had_its_turn(had: Int, now: Sheet, id: Str, needs: WaitingNeeds) -> Bool {
  every ahead in had..=now.pieces.size {
    if every i in had..now.pieces.size { (i < ahead) == (now.pieces[i].order_id < id) } {
      not has_room(now.terms.plate, now.places()[..ahead], needs)
    }
  }
}

spec fn is_oldest_first(had: Int, pieces: [Piece]) -> Bool {
  every i in had..pieces.size {
    every j in had..i { pieces[j].order_id <= pieces[i].order_id }
  }
}

spec fn has_room(plate: Plate, taken: [Rect], needs: WaitingNeeds) -> Bool {
  wanted = Wanted { blank: needs.blank, quantity: needs.quantity }
  taken.size + needs.quantity <= 500 and find_places(plate, taken, wanted).size == needs.quantity
}

// A disabled member's order goes on waiting. Any other that the sheet suits has had its turn.
spec fn is_fair_to(before: State, after: State, accounts: Members, sheet_id: Str, id: Str) -> Bool {
  (some(was), some(now)) =
    (before.sheets.row(sheet_id), after.sheets.row(sheet_id)) else return false
  stored = before.waiting.row(id) else return true
  if accounts.get(stored.owner)?.disabled == true { return after.waiting.has(id) }
  needs = needs_of(stored)
  not after.waiting.has(id) or not needs.suits(was) or had_its_turn(was.pieces.size, now, id, needs)
}
