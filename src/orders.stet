// A member's own orders.
import calls { Seen }
import server/backend { Tx, User }
import server/private_rows { Private }
import ../share/geometry { Rect }
import ../share/labels { Label }
import ../share/placing { Quantity, Wanted, find_places }
import ../share/refusals
import ../share/spaces { listed_spaces }
import ../share/terms { Note, Offer }
import ./access
import ./ledger
import ./sheet { NoRoom, Sheet }
import ./sheet_rules
import ./state { Order, State }
import ./waiting_list
import ./waiting_rules

// The server chooses the places from the layout as it is now, so a screen that's behind can't put a
// piece on top of another. `seen` is the metal, price and fee that the member was shown.
export mutation place(
  user: User,
  edit db: State,
  edit tx: Tx,
  sheet_id: Text,
  seen: Seen<Offer>,
  wanted: Wanted,
  label: Label,
  note: Note = "",
) {
  spec before = (old db).sheets.row(sheet_id)
  claim succeeds == (before is some(was) and accepts(was, seen.value, wanted))

  // What's saved is what was asked for, in the places that were found.
  claim if succeeds and before is some(was) {
    db.sheets.row(sheet_id) is some(now)
      and now.places() == was.places() + was.places_for(wanted)
      and every piece in now.pieces[was.pieces.size..] { piece.blank == wanted.blank }
      and (now.is_safe_to_cut() or not was.is_safe_to_cut())
  }

  claim if succeeds and ledger.is_balanced(old db) { ledger.is_balanced(db) }
  claim if succeeds { sheet_rules.joins_no_rows(before, db.sheets.row(sheet_id)) }

  // If room is all that's lacking, the refusal gives the number that fitted.
  claim if fails and before is some(was) and is_on_offer(was, seen.value, wanted) {
    fails calls.CallError(e) and e.message == lack_of_room(wanted, was.places_for(wanted).size)
  }

  var sheet = access.sheet(db, sheet_id)
  seen.check_unchanged(sheet.terms.offer())
  if refusals.would_be_too_many(sheet.pieces.size, wanted.quantity) {
    fail calls.invalid(refusals.too_many_pieces)
  }

  id = tx.new_id()
  sheet.add_order(id, user.id, wanted) catch NoRoom(room) {
    fail calls.invalid(lack_of_room(wanted, room.fitting))
  }

  proof if before is some(was) { sheet_rules.only_staying_rows_count(was, was, sheet) }
  db.sheets.put(sheet_id, sheet)
  order = Order { sheet_id, blank: wanted.blank, quantity: wanted.quantity, label, note }
  spec key = (user.id, id)
  db.orders.insert((user.id, id), Private(user.id, order))
  proof ledger.an_order_adds_its_pieces(old db, db, key, sheet_id)
}

fn lack_of_room(wanted: Wanted, fitting: Int) -> Text {
  "{refusals.no_room(wanted, fitting)} Someone may have just taken it, so nothing was ordered."
}

// The other pieces stay where they are, and those who are waiting get the first chance at the room.
// A waiting order keeps its id when it's placed, so this finds it either way.
export mutation withdraw(user: User, edit db: State, edit tx: Tx, id: Text) {
  // It's only ever the order that's named that leaves a list without getting a place.
  claim if succeeds {
    every other: Text {
      if other != id and (old db).waiting.row(other) is some(stored) {
        db.waiting.has(other) or db.orders.has((stored.owner, other))
      }
    }
  }

  // `State.rules` asks these of every change, and its proof isn't found unless they're here.
  claim if succeeds {
    every other: Text { waiting_rules.leaves_fairly(user.id, old db, db, other) }
  }

  claim if succeeds and ledger.is_balanced(old db) {
    ledger.is_balanced(db) and every sheet_id: Text {
      identical((old db).sheets.row(sheet_id), db.sheets.row(sheet_id))
        or sheet_rules.joins_no_rows((old db).sheets.row(sheet_id), db.sheets.row(sheet_id))
    }
  }

  if access.is_own_waiting(db, user, id) {
    db.waiting.remove(id)
    return
  }

  order = access.order(db, user, user.id, id) else fail calls.not_found("You have no such order.")
  if db.removals.has(id) {
    fail calls.invalid("A steward has already removed that order.")
  }

  var sheet = access.sheet(db, order.sheet_id)
  sheet.remove_order(user.id, id)
  db.sheets.put(order.sheet_id, sheet)
  db.orders.remove((user.id, id))
  spec emptied = db
  waiting_list.go_through(edit db, edit tx, order.sheet_id)
  proof waiting_list.refilling_keeps_the_rules(old db, emptied, db, order.sheet_id)
}

// ## Which orders are accepted

pub spec fn accepts(sheet: Sheet, seen: Offer, wanted: Wanted) -> Bool {
  is_on_offer(sheet, seen, wanted) and sheet.places_for(wanted).size == wanted.quantity
}

// Whether nothing but a lack of room could stop the order.
pub spec fn is_on_offer(sheet: Sheet, seen: Offer, wanted: Wanted) -> Bool {
  sheet.stage is :open
    and (seen.metal, seen.plate, seen.price, seen.fee)
      == (sheet.terms.metal, sheet.terms.plate, sheet.terms.price, sheet.terms.fee)
    and sheet.pieces.size + wanted.quantity <= 500
}

// Like any claim, these two are about calls that return.
pub proof fn naming_no_space_loses_no_order(
  sheet: Sheet,
  seen: Offer,
  wanted: Wanted,
  space: Rect,
) {
  spec plate = sheet.terms.plate
  spec chosen = Wanted { ..wanted, within: space }

  require wanted.within is none and listed_spaces(plate, sheet.places()).has(space)
  require find_places(plate, sheet.places(), wanted) returns _

  claim if accepts(sheet, seen, chosen) { accepts(sheet, seen, wanted) }

  placing.no_listed_space_fits_more(plate, sheet.places(), wanted)
}

pub proof fn a_refusals_number_is_accepted(
  sheet: Sheet,
  seen: Offer,
  wanted: Wanted,
  count: Quantity,
) {
  spec plate = sheet.terms.plate
  spec fewer = Wanted { ..wanted, quantity: count }

  require is_on_offer(sheet, seen, wanted) and count == sheet.places_for(wanted).size
  require placing.every_try_returns(plate, sheet.places(), fewer)
  require find_places(plate, sheet.places(), fewer) returns _

  claim accepts(sheet, seen, fewer)

  placing.what_fitted_is_accepted(plate, sheet.places(), wanted, count)
}
