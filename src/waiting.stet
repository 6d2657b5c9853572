// A member joins a metal's waiting list. `orders.withdraw` takes them off it.
import calls { Seen }
import server/backend { Tx, User }
import server/private_rows { Private }
import ../share/geometry { Blank, Plate, Rect }
import ../share/labels { Label }
import ../share/measures { Money, Price }
import ../share/placing { Quantity }
import ../share/refusals
import ../share/terms { Note, Offer }
import ./access
import ./state { Order, State, Waiting }
import ./waiting_list
import ./waiting_rules { count_for_member, count_for_metal, most_for_a_member, most_for_a_metal }

pub data Placed { sheet_id: Text, metal: Text, plate: Plate, places: List<Rect>, cost: Money }

// `sheet_id` is the sheet that the member was looking at, which may be at any stage. Returns where
// the order went if an open sheet had room for it, or none if it's waiting.
export mutation join(
  user: User,
  edit db: State,
  edit tx: Tx,
  sheet_id: Text,
  seen: Seen<Offer>,
  blank: Blank,
  quantity: Quantity,
  limit: Price,
  label: Label,
  note: Note = "",
) -> Placed? {
  terms = access.sheet(db, sheet_id).terms
  seen.check_unchanged(terms.offer())
  if not placing.fits_when_empty(terms.plate, blank, quantity) {
    fail calls.invalid(refusals.too_large_to_wait)
  }

  check_limits(db, user.id, terms.metal)
  id = tx.new_id()
  order = Order { sheet_id, blank, quantity, label, note }
  stored = Private(user.id, Waiting { order, metal: terms.metal, limit })
  for other_id in access.sheets_of(db, terms.metal) {
    invariant identical(db, old db)

    if waiting_list.try_on(edit db, other_id, id, stored) {
      return describe(db, other_id, user.id, id)
    }
  }

  db.waiting.insert(id, stored)
  prove count_for_member(db, user.id) <= most_for_a_member
  prove count_for_metal(db, terms.metal) <= most_for_a_metal
  none
}

fn check_limits(db: State, member_id: Str, metal: Str) {
  if count_for_member(db, member_id) >= most_for_a_member {
    fail calls.invalid("You have {most_for_a_member} orders waiting, which is the most allowed.")
  }

  if count_for_metal(db, metal) >= most_for_a_metal {
    fail calls.invalid("This metal's list is full, with {most_for_a_metal} orders waiting.")
  }
}

fn describe(db: State, sheet_id: Str, owner_id: Str, id: Str) -> Placed {
  sheet = db.sheets.get(sheet_id) else panic("no sheet is deleted")
  Placed {
    sheet_id,
    metal: sheet.terms.metal,
    plate: sheet.terms.plate,
    places: sheet.places_of(owner_id, id),
    cost: sheet.cost_of(owner_id, id),
  }
}
