// Who may see and do what. Queries and mutations get their rows from these functions, and don't
// test the user themselves. What only a steward may do is in steward.stet, whose exports all take
// `Staff`.
import calls
import server/backend { User }
import server/members { Member, Members }
import server/private_rows { Private }
import ./roles { Role }
import ./sheet { Sheet, metal_key }
import ./state { Order, Removal, State, Waiting }

pub fn is_steward(user: User) -> Bool { user.role >= Role.steward.rank() }

// Every member may see every sheet. These two lists are by id, newest first.
pub fn sheets_under_way(db: State) -> List<(Text, Sheet)> {
  db.sheets.all_by(it => it.under_way).reversed().to_list()
}

pub fn finished_sheets(db: State) -> List<(Text, Sheet)> {
  db.sheets.all().reversed().to_list().filter(((_, sheet)) => sheet.is_finished())
}

// The ids of a metal's sheets at any stage, oldest first.
pub fn sheets_of(db: State, metal: Str) -> List<Text> {
  db.sheets.all_with_key(it => it.metal, metal_key(metal)).keys()
}

pub fn sheet(db: State, id: Str) -> Sheet {
  db.sheets.get(id) else fail calls.not_found("There's no such sheet.")
}

pub fn sheet_of(db: State, order: Order) -> Sheet {
  db.sheets.get(order.sheet_id) else panic("no sheet is deleted")
}

// Returns none if there's no such order, or the user may not read it.
pub fn order(db: State, user: User, owner_id: Str, id: Str) -> Order? {
  read_private(user, try db.orders.get((owner_id, id)))
}

// These are by id, newest first.
pub fn own_orders(db: State, user: User) -> List<(Text, Order)> {
  rows = db.orders.all().under(user.id).reversed().to_list()
  rows.filter_map(((key, stored)) => some((copy key.1, try read_private(user, stored))))
}

// These are by id too.
pub fn own_waiting(db: State, user: User) -> List<(Text, Waiting)> {
  rows = db.waiting.all_with_key(it => it.owner, user.id).to_list()
  rows.filter_map(((id, stored)) => some((copy id, try read_private(user, stored))))
}

pub fn is_own_waiting(db: State, user: User, id: Str) -> Bool {
  db.waiting.get(id)?.owner == user.id
}

pub fn removal(db: State, user: User, order_id: Str) -> Removal? {
  read_private(user, try db.removals.get(order_id))
}

// An account has its member's email address, and says whether they're disabled.
pub fn account(accounts: Members, user: User, id: Str) -> Member? {
  claim if user.role < Role.steward.rank() { result is none }

  if is_steward(user) { accounts.get(id) } else { none }
}

// This is the only way to read what's secret in a private row, as main.stet claims.
pub fn read_private<T: Copy>(user: User, stored: Private<T>) -> T? {
  claim (result is not none) == (stored.owner == user.id or user.role >= Role.steward.rank())

  if stored.owner != user.id and not is_steward(user) { return none }
  copy try stored.read(private_rows.read_as(stored.owner))
}
