// A member's orders on every sheet, and how far each has got.
import fields
import server/backend { User }
import ../share/geometry { Blank }
import ../share/measures { Money }
import ../share/stages { Pickup, Stage }
import ./access
import ./state { Order, State, Waiting }

pub type Progress = ready | cut | locked | ordered | waiting | collected | removed | canceled

// An order that won't be cut costs nothing. `reason` is why a steward removed it, if one did.
// One that's waiting has a `limit`, and one that has never had a place has no sheet.
pub data OwnOrder {
  id: Text,
  label: Text,
  sheet_id: Text?,
  metal: Text,
  blank: Blank,
  quantity: Int,
  cost: Money,
  progress: Progress,
  reason: Text? = none,
  limit: Money? = none,
}

pub OwnOrder is fields.Fields

// The newest is first.
export query list(user: User, db: State) -> List<OwnOrder> {
  placed = access.own_orders(db, user).map(((id, order)) => describe(db, user, id, order))
  waiting = access.own_waiting(db, user).map(((id, it)) => describe_waiting(id, it))
  (placed + waiting).sorted_by(order => order.id[..]).reversed()
}

fn describe_waiting(id: Str, waiting: Waiting) -> OwnOrder {
  OwnOrder {
    id,
    label: waiting.order.label,
    sheet_id: none,
    metal: waiting.metal,
    blank: waiting.order.blank,
    quantity: waiting.order.quantity,
    cost: 0,
    progress: :waiting,
    limit: waiting.limit,
  }
}

fn describe(db: State, user: User, id: Str, order: Order) -> OwnOrder {
  sheet = access.sheet_of(db, order)
  removal = access.removal(db, user, id)
  (reason, waited_for) = (removal?.reason, removal?.waited_for)
  OwnOrder {
    id,
    label: order.label,
    sheet_id: if waited_for is none { order.sheet_id } else { none },
    metal: waited_for else sheet.terms.metal,
    blank: order.blank,
    quantity: order.quantity,
    cost: sheet.cost_of(user.id, id),
    progress: progress_of(reason is not none, sheet.stage, sheet.pickup_of(user.id)),
    reason,
  }
}

table progress_of(is_removed: Bool, stage: Stage, pickup: Pickup) -> Progress {
  true | _         | _          => :removed
  _    | :canceled | _          => :canceled
  _    | :open     | _          => :ordered
  _    | :locked   | _          => :locked
  _    | :cut      | :waiting   => :cut
  _    | :cut      | :ready     => :ready
  _    | :cut      | :collected => :collected
}
