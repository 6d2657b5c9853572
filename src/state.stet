// What the server saves, and the rules that it follows. Rows are held in memory, and each change is
// synced to a log on disk before the reply is sent.
import server/members
import server/private_rows { Private }
import server/saved_state
import server/store
import ../share/geometry { Blank }
import ../share/labels { Label, Reason }
import ../share/measures { Price }
import ../share/placing { Quantity }
import ../share/terms { Metal, Note }
import ./ledger
import ./roles { Role }
import ./sheet { Sheet, metal_key }
import ./sheet_rules {
  adds_only_for, changes_only_while_open, counts_revisions, follows_stages,
  locks_only_when_worth_buying, displaces_nothing, honors_offer, is_ready_only_when_cut,
  joins_no_rows, numbers_layouts, removes_only_for,
}
import ./waiting_rules { had_waited, has_left, is_within_limits, leaves_fairly }

// A form shows the message that follows each `where`.
pub type UserName = Text
  where not it.is_blank() and it.char_count() <= 100, "Enter a name of up to 100 characters."

// What a member asked for, and what they said about it. Its pieces are on the sheet.
pub data Order { sheet_id: Text, blank: Blank, quantity: Quantity, label: Label, note: Note }

// A waiting order as it's saved. The rules read only its `WaitingNeeds`, and stewards are sent a
// `WaitingOrder`. It has no place yet, so its `sheet_id` is only the sheet that its owner joined
// from. `limit` is the most that they'll pay for all of its pieces.
pub data Waiting { order: Order, metal: Metal, limit: Price }

// Why a steward took an order off its sheet, or off the list for the metal that it `waited_for`.
pub data Removal { reason: Reason, waited_for: Metal? = none }

// `under_way` has the sheets that aren't finished, by when they were opened.
pub data SheetIndexes { under_way: store.Index<Moment>, metal: store.Index<Text> }

pub SheetIndexes is store.Indexes<Text, Sheet> {
  fn add_keys(edit self, _id: Text, sheet: Sheet) {
    if not sheet.is_finished() { @under_way.add(sheet.opened_at) }
    @metal.add(metal_key(sheet.terms.metal))
  }
}

pub data WaitingIndexes { owner: store.Index<Text>, metal: store.Index<Text> }

pub WaitingIndexes is store.Indexes<Text, Private<Waiting>> {
  fn add_keys(edit self, _id: Text, stored: Private<Waiting>) {
    @owner.add(stored.owner)
    @metal.add(metal_key(stored.read_for_index(@metal).metal))
  }
}

pub type State {
  // By user id. Show these to others, and not email addresses.
  pub names: store.Table<Text, UserName> = store.Table(),
  pub sheets: store.Table<Text, Sheet, store.InMemory, SheetIndexes> = store.Table(),  // by id

  // By the owner's id, and then the order's.
  pub orders: store.Table<(Text, Text), Private<Order>> = store.Table(),
  pub removals: store.Table<Text, Private<Removal>> = store.Table(),  // by order id

  // By the id that it keeps as an order. Ids sort by age, so this is the order of their turns.
  pub waiting: store.Table<Text, Private<Waiting>, store.InMemory, WaitingIndexes> = store.Table(),
}

pub State is store.Tables

pub const database = saved_state.Database<State>.new()

// Users sign in with an email address that they've shown is theirs. Their session is in a cookie.
pub const store_options: saved_state.Options = saved_state.Options {
  members: members.Options {
    token_transport: :cookie,
    names: :confirmed_emails,
    // So that an admin who leaves can be removed by another.
    top_role: Role.admin.rank(),
  },
}

pub State is saved_state.Stored {
  keeps_members = true
  keeps_jobs = true
  staff_role = Role.steward.rank()  // The lowest rank for an export that takes `Staff`.

  // This runs after every change, whichever mutation, job or sign-up made it. If a rule is broken,
  // nothing is saved. Each `proved require` shows that no mutation can break its rule, and has to
  // be in this function to do so.
  fn rules(before: State, after: State, edit tx: saved_state.Tx) {
    State { names, sheets, orders, removals, waiting } = after
    is_steward = tx.role >= Role.steward.rank()

    only_own_name = names.all_changes(before.names, (member_id, _, _) => member_id == tx.user_id)
    kept_names =
      tx.keeps_rule("only a steward can set someone else's name", only_own_name or is_steward)
    proved require kept_names

    by_steward = sheets.all_new_values(
      before.sheets,
      sheet => (sheet.terms, sheet.stage, sheet.pickups),
      _ => is_steward,
    )
    kept_by_steward = tx.keeps_rule("only a steward runs a sheet", by_steward)
    proved require kept_by_steward

    // Who may put pieces on a sheet, and take them off.
    pieces = sheets.all_changes(before.sheets, (_, was, now) => {
      displaces_nothing(was, now, piece => had_waited(before, after, piece))
    })

    kept_pieces = tx.keeps_rule("an accepted piece is never displaced", pieces)
    proved require kept_pieces

    rows = sheets.all_changes(before.sheets, (_, was, now) => joins_no_rows(was, now))
    tx.guard_rule("a piece never spans two rows", rows)

    // It's the ledger that says that no piece which was on the sheet is also a waiting order's.
    if not tx.skips_proof {
      proved require if ledger.is_balanced(before) { rows }
    }

    owners = sheets.all_changes(before.sheets, (_, was, now) => {
      adds_only_for(tx.user_id, was, now, piece => had_waited(before, after, piece))
    })

    kept_owners = tx.keeps_rule("nobody orders in someone else's name", owners)
    proved require kept_owners

    removers = sheets.all_changes(before.sheets, (_, was, now) => {
      is_steward or removes_only_for(tx.user_id, was, now)
    })

    kept_removers = tx.keeps_rule("only its owner or a steward takes a piece off", removers)
    proved require kept_removers

    // How a sheet goes from being opened to being handed out.
    offer = sheets.all_changes(before.sheets, (_, was, now) => honors_offer(was, now))
    kept_offer =
      tx.keeps_rule("a sheet with orders keeps its metal, size and gap, and gets no dearer", offer)
    proved require kept_offer

    stages = sheets.all_changes(before.sheets, (_, was, now) => follows_stages(was, now))
    kept_stages = tx.keeps_rule("a sheet goes through its stages in order", stages)
    proved require kept_stages

    target =
      sheets.all_changes(before.sheets, (_, was, now) => locks_only_when_worth_buying(was, now))
    kept_target = tx.keeps_rule("a sheet is locked only when enough is claimed", target)
    proved require kept_target

    lock = sheets.all_changes(before.sheets, (_, was, now) => {
      changes_only_while_open(was, now, piece => had_waited(before, after, piece))
    })

    kept_lock = tx.keeps_rule("only an open sheet can be changed", lock)
    proved require kept_lock

    pickups = sheets.all_changes(before.sheets, (_, was, now) => is_ready_only_when_cut(was, now))
    kept_pickups = tx.keeps_rule("pieces are ready only after their sheet is cut", pickups)
    proved require kept_pickups

    revisions = sheets.all_changes(before.sheets, (_, was, now) => counts_revisions(was, now))
    kept_revisions = tx.keeps_rule("a sheet that has changed has a new revision", revisions)
    proved require kept_revisions

    layouts = sheets.all_changes(before.sheets, (_, was, now) => numbers_layouts(was, now))
    kept_layouts = tx.keeps_rule("a locked layout's number is never given to another", layouts)
    proved require kept_layouts

    // Who may write the private rows.
    only_own_orders = orders.all_changes(before.orders, (key, _, order) => {
      (key.0 == tx.user_id or has_left(before, after, key)) and (order?.owner else key.0) == key.0
    })

    kept_own_orders = tx.keeps_rule("only its owner changes an order", only_own_orders)
    proved require kept_own_orders

    // Otherwise, a change could drop some pieces and lower the order's quantity to match.
    unedited = orders.all_changes(before.orders, (_, was, now) => was is none or now is none)
    kept_unedited = tx.keeps_rule("an order is never edited", unedited)
    proved require kept_unedited

    removed_by_steward = removals.all_changes(before.removals, (_, _, _) => is_steward)
    kept_reasons = tx.keeps_rule("only a steward says why an order was removed", removed_by_steward)
    proved require kept_reasons

    final = removals.all_old_rows(before.removals, _ => false)
    kept_final = tx.keeps_rule("a removed order stays removed", final)
    proved require kept_final

    // How an order gets on a waiting list, and off it.
    joins = waiting.all_changes(before.waiting, (_, was, now) => {
      now is none or (was is none and now?.owner == tx.user_id)
    })

    kept_joins = tx.keeps_rule("only its owner adds a waiting order, and nobody edits it", joins)
    proved require kept_joins

    limits = waiting.all_changes(before.waiting, (_, _, now) => {
      is_within_limits(after, now else return true)
    })

    kept_limits = tx.keeps_rule("a member has up to 10 orders waiting, and a metal 50", limits)
    proved require kept_limits

    leaves = waiting.all_changes(before.waiting, (id, _, _) => {
      leaves_fairly(tx.user_id, before, after, id)
    })

    kept_leaves = tx.keeps_rule("a waiting order is never lost, or placed on other terms", leaves)
    proved require kept_leaves

    // No mutation can break the invariants that tie an order to its pieces.
    if not tx.skips_proof {
      proved require if ledger.is_balanced(before) { ledger.is_balanced(after) }
    }
  }

  // This runs after every change too, and a new release tests it on the rows that it starts with.
  fn invariants(before: State, after: State, edit checks: saved_state.Checks) {
    // Every sheet is new at a start, so none can be unsafe before a change. A proof doesn't know
    // that, which is why this lets off one that was.
    stays_safe = after.sheets.all_changes(before.sheets, (_, was, now) => {
      now?.is_safe_to_cut() != false or was?.is_safe_to_cut() == false
    })

    kept_safe = checks.keeps_rule("every layout is safe to cut", stays_safe)
    proved require kept_safe

    // With no sheet before, as at a start, a proof can rest on every row having been tested.
    is_tied = if before.sheets.size() == 0 {
      ledger.all_rows_agree(after)
    } else {
      ledger.edited_rows_agree(before, after)
    }

    checks.guard_rule("an order has all of its pieces, or a reason why it has none", is_tied)
    proved require if ledger.is_balanced(before) and checks.have_passed() {
      ledger.is_balanced(after)
    }
  }
}
