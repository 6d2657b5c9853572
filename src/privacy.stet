// Proves that what a member is shown doesn't depend on another member's secrets, which covers a
// count, an order or a refusal too. Nothing calls this.
import server/backend { User }
import server/members { Members }
import server/private_rows { Private }
import ../share/labels { Reason }
import ./my_pieces { OwnOrder }
import ./owners { Owner }
import ./roles { Role }
import ./sheets { PastSheet, ShownSheet }
import ./state { Order, Removal, State, Waiting }

// Each query about sheets or orders. Add a case for a new one.
pub type Query = current_sheets | past_sheets | one_sheet(id: Text) | owners(id: Text) | own_orders

type Reply =
  | current_sheets(List<ShownSheet>)
  | past_sheets(List<PastSheet>)
  | one_sheet(ShownSheet)
  | owners(List<Owner>)
  | own_orders(List<OwnOrder>)

fn reply_to(db: State, accounts: Members, user: User, query: Query) -> Reply {
  match query {
    :current_sheets => :current_sheets(sheets.current(user, db))
    :past_sheets => :past_sheets(sheets.past(user, db))
    :one_sheet(id) => :one_sheet(sheets.one(user, db, id))
    :owners(id) => :owners(owners.shown(db, accounts, user, id))
    :own_orders => :own_orders(my_pieces.list(user, db))
  }
}

type Outcome<E> = replied(Reply) | refused(E)

fn outcome<E>(ask: fn() -> Reply fails E) -> Outcome<E> {
  :replied(ask() catch refusal { return :refused(refusal) })
}

// This doesn't call access.stet, or a mistake there would change the rule along with the code.
fn may_know(user: User, owner_id: Str) -> Bool {
  user.id == owner_id or user.role >= Role.steward.rank()
}

pub fn a_reason_changes_no_reply(
  edit db: State,
  accounts: Members,
  user: User,
  query: Query,
  order_id: Text,
  other: Reason,
) -> ProofOnly<Bool> fails nothing {
  claim result

  owner_id = db.removals.get(order_id)?.owner else return proof_only(true)
  if may_know(user, owner_id) { return proof_only(true) }
  before = outcome(() => reply_to(db, accounts, user, query))
  db.removals.put(order_id, Private(owner_id, Removal { reason: other }))
  after = outcome(() => reply_to(db, accounts, user, query))
  proof_only(identical(before, after))
}

// This leaves out a member's list of their own orders, since a proof can't tell that its walk finds
// the same rows in a table that has changed. access.tests covers that.
pub fn a_name_or_note_changes_no_sheet(
  edit db: State,
  accounts: Members,
  user: User,
  query: Query,
  key: (Text, Text),
  other: Order,
) -> ProofOnly<Bool> fails nothing {
  claim result

  owner_id = db.orders.get(key)?.owner else return proof_only(true)
  if may_know(user, owner_id) or query is :own_orders { return proof_only(true) }
  before = outcome(() => reply_to(db, accounts, user, query))
  db.orders.put(key, Private(owner_id, other))
  after = outcome(() => reply_to(db, accounts, user, query))
  proof_only(identical(before, after))
}

// So nobody else can tell that it's there. This leaves out a member's own list for the same reason.
pub fn a_waiting_order_changes_no_sheet(
  edit db: State,
  accounts: Members,
  user: User,
  query: Query,
  id: Text,
  stored: Private<Waiting>,
) -> ProofOnly<Bool> fails nothing {
  claim result

  if query is :own_orders { return proof_only(true) }
  before = outcome(() => reply_to(db, accounts, user, query))
  db.waiting.put(id, stored)
  after = outcome(() => reply_to(db, accounts, user, query))
  proof_only(identical(before, after))
}

// The accounts have everyone's email address, and say who is disabled.
pub fn the_accounts_change_no_reply(
  db: State,
  accounts: Members,
  other: Members,
  user: User,
  query: Query,
) -> ProofOnly<Bool> fails nothing {
  claim result

  if user.role >= Role.steward.rank() { return proof_only(true) }
  before = outcome(() => reply_to(db, accounts, user, query))
  after = outcome(() => reply_to(db, other, user, query))
  proof_only(identical(before, after))
}
