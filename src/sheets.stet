// What every member sees of the sheets.
import fields
import server/backend { User }
import ../share/geometry { Blank, Plate, Rect }
import ../share/measures { Money }
import ../share/shares { Share, area_of }
import ../share/spaces { listed_spaces }
import ../share/stages { Pickup, Stage }
import ../share/terms { Terms }
import ./access
import ./account
import ./sheet { Piece, Sheet }
import ./state { State }

// `label` and `note` are blank unless the user may read them.
pub data ShownOrder {
  key id: Text,
  owner_id: Text,
  owner: Text,
  is_mine: Bool,
  blank: Blank,
  places: List<Rect>,
  cost: Money,
  label: Text,
  note: Text,
}

// All of one member's pieces on a sheet, which they collect together.
pub data Bundle {
  key member_id: Text,
  name: Text,
  is_mine: Bool,
  pieces: Int,
  cost: Money,
  pickup: Pickup,
}

// The orders are oldest first, and the spaces largest first. Only an open sheet lists any spaces,
// and only one that's locked or cut has a `layout`, which is the number on its printout.
pub data ShownSheet {
  key id: Text,
  revision: Int,
  terms: Terms,
  stage: Stage,
  layout: Int?,
  claimed: Share,
  is_worth_buying: Bool,
  orders: List<ShownOrder>,
  spaces: List<Rect>,
  bundles: List<Bundle>,
}

pub data PastSheet {
  id: Text,
  metal: Text,
  plate: Plate,
  price: Money,
  opened_at: Moment,
  stage: Stage,
  claimed: Share,
}

pub PastSheet is fields.Fields

export query current(user: User, db: State) -> List<ShownSheet> {
  access.sheets_under_way(db).map(((id, sheet)) => shown(db, user, id, sheet))
}

export query past(_user: User, db: State) -> List<PastSheet> {
  access.finished_sheets(db).map(((id, sheet)) => PastSheet {
    id,
    metal: sheet.terms.metal,
    plate: sheet.terms.plate,
    price: sheet.terms.price,
    opened_at: sheet.opened_at,
    stage: sheet.stage,
    claimed: shares.share_of(sheet.terms, area_of(sheet.places())),
  })
}

export query one(user: User, db: State, id: Text) -> ShownSheet {
  shown(db, user, id, access.sheet(db, id))
}

fn shown(db: State, user: User, id: Str, sheet: Sheet) -> ShownSheet {
  (terms, places) = (sheet.terms, sheet.places())
  orders = shown_orders(db, user, sheet)
  ShownSheet {
    id,
    revision: sheet.revision,
    terms,
    stage: sheet.stage,
    layout: if sheet.stage is :locked | :cut { sheet.layout } else { none },
    claimed: shares.share_of(terms, area_of(places)),
    is_worth_buying: sheet.is_worth_buying(),
    bundles: sheet.owners().map(member_id => bundle(sheet, orders, member_id)),
    orders,
    spaces: if sheet.stage is :open { listed_spaces(terms.plate, places) } else { [] },
  }
}

fn shown_orders(db: State, user: User, sheet: Sheet) -> List<ShownOrder> {
  one_of_each = Map.of(sheet.pieces, piece => (piece.order_id, piece)).values()
  one_of_each.map(piece => shown_order(db, user, sheet, piece))
}

// Describes the order that `piece` belongs to.
fn shown_order(db: State, user: User, sheet: Sheet, piece: Piece) -> ShownOrder {
  order = access.order(db, user, piece.owner_id, piece.order_id)
  ShownOrder {
    id: piece.order_id,
    owner_id: piece.owner_id,
    owner: account.name_of(db, piece.owner_id),
    is_mine: piece.owner_id == user.id,
    blank: piece.blank,
    cost: sheet.cost_of(piece.owner_id, piece.order_id),
    places: sheet.places_of(piece.owner_id, piece.order_id),
    label: order?.label else "",
    note: order?.note else "",
  }
}

fn bundle(sheet: Sheet, orders: [ShownOrder], member_id: Str) -> Bundle {
  theirs = orders.filter(order => order.owner_id == member_id)
  Bundle {
    member_id,
    name: theirs[0].owner,
    is_mine: theirs[0].is_mine,
    pieces: theirs.sum(order => order.places.size),
    cost: theirs.sum(order => order.cost),
    pickup: sheet.pickup_of(member_id),
  }
}
