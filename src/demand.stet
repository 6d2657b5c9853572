// What only stewards are told about the orders that are waiting.
import server/backend { User }
import server/members { Members }
import ../share/geometry { Blank, Plate }
import ../share/measures { Money }
import ../share/shares { Share, share_of }
import ./access
import ./account
import ./owners { Owner }
import ./sheet { metal_key }
import ./state { State }

// What a steward is sent of a saved `Waiting`, as a `ShownOrder` is of an order on a sheet.
pub data WaitingOrder {
  key id: Text,
  owner_id: Text,
  owner: Text,
  metal: Text,
  blank: Blank,
  quantity: Int,
  limit: Money,
  label: Text,
  note: Text,
}

// `share` is how much of this sheet the waiting orders come to, without disabled members'.
pub data NewestSheet { id: Text, plate: Plate, share: Share }

// The orders are oldest first. A metal has no sheet if its only one has been edited to another.
pub data MetalList { key metal: Text, orders: List<WaitingOrder>, newest: NewestSheet? }

// The metal that has been waited for the longest is first.
pub data Demand { lists: List<MetalList>, owners: List<Owner> }

pub fn shown(db: State, accounts: Members, user: User) -> Demand {
  var by_metal = Map<Text, List<WaitingOrder>>(), owner_ids = Map<Text, Bool>()
  for (id, stored) in db.waiting.all().to_list() {
    waiting = access.read_private(user, stored) else continue
    owner_ids[stored.owner] = true
    by_metal.get_or_insert(metal_key(waiting.metal), []).push(WaitingOrder {
      id,
      owner_id: stored.owner,
      owner: account.name_of(db, stored.owner),
      metal: waiting.metal,
      blank: waiting.order.blank,
      quantity: waiting.order.quantity,
      limit: waiting.limit,
      label: waiting.order.label,
      note: waiting.order.note,
    })
  }

  marked = owners.marked(db, accounts, user, owner_ids.keys())
  disabled = Set.of(marked.filter(owner => owner.is_disabled).map(owner => copy owner.id))
  Demand { lists: by_metal.values().map(orders => list_of(db, orders, disabled)), owners: marked }
}

fn list_of(db: State, orders: [WaitingOrder], disabled: Set<Text>) -> MetalList {
  metal = orders[0].metal
  sheet_ids = access.sheets_of(db, metal)
  id = sheet_ids.last() else return MetalList { metal, orders, newest: none }
  terms = access.sheet(db, id).terms
  counted = orders.filter(order => not disabled.has(order.owner_id))
  share = share_of(terms, counted.sum(order => order.blank.area() * order.quantity))
  MetalList { metal: terms.metal, orders, newest: NewestSheet { id, plate: terms.plate, share } }
}
