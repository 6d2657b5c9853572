// What every member sees of the sheets.
import server/backend { User }
import ../share/geometry { Blank, Rect }
import ../share/spaces
import ../share/terms { Terms }
import ./access
import ./account
import ./sheet { Sheet }
import ./state { State }

// `label` and `note` are blank unless the user may read them.
pub data ShownOrder {
  key id: Text,
  owner: Text,
  is_mine: Bool,
  blank: Blank,
  places: List<Rect>,
  label: Text,
  note: Text,
}

// The orders are oldest first, and the spaces largest first.
pub data ShownSheet { key id: Text, terms: Terms, orders: List<ShownOrder>, spaces: List<Rect> }

const spaces_listed = 6

export query current(user: User, db: State) -> List<ShownSheet> {
  access.sheets(db, user).map(((id, sheet)) => shown(db, user, id, sheet))
}

export query one(user: User, db: State, id: Text) -> ShownSheet {
  shown(db, user, id, access.sheet(db, user, id))
}

fn shown(db: State, user: User, id: Str, sheet: Sheet) -> ShownSheet {
  ShownSheet {
    id,
    terms: sheet.terms,
    orders: shown_orders(db, user, sheet),
    spaces: spaces.largest_spaces(sheet.terms.plate, sheet.places(), spaces_listed),
  }
}

fn shown_orders(db: State, user: User, sheet: Sheet) -> List<ShownOrder> {
  var orders = Map<Text, ShownOrder>()
  for piece in sheet.pieces {
    if edit orders.get(piece.order_id) is some(earlier) {
      earlier.places.push(piece.place)
      continue
    }

    order = access.order(db, user, piece.owner_id, piece.order_id)
    orders[piece.order_id] = ShownOrder {
      id: piece.order_id,
      owner: account.name_of(db, piece.owner_id),
      is_mine: piece.owner_id == user.id,
      blank: piece.blank,
      places: [piece.place],
      label: order?.label else "",
      note: order?.note else "",
    }
  }

  orders.values()
}
