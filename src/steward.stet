// What only a steward may do with a sheet or a waiting list.
import calls { Edit, Seen }
import server/backend { Staff, Tx, User }
import server/private_rows { Private }
import ../share/labels { Reason }
import ../share/stages { Pickup, Stage }
import ../share/terms { Terms }
import ./access
import ./demand { Demand }
import ./ledger
import ./notices { News }
import ./sheet { Sheet }
import ./sheet_rules { joins_no_rows, pieces_of }
import ./state { database, Removal, State }
import ./waiting_list
import ./waiting_rules { count_for_metal, had_waited, order_from, needs_of }

// Returns the new sheet's id.
export mutation open_sheet(_: Staff, edit db: State, edit tx: Tx, terms: Terms) -> Text {
  id = tx.new_id()
  db.sheets.insert(id, Sheet { terms, opened_at: tx.now })
  waiting_list.go_through(edit db, edit tx, id)
  id
}

// A page that `saw_no_orders` didn't ask about a lower price or fee, which can't simply be undone
// if there are any.
export mutation set_terms(
  _: Staff,
  edit db: State,
  edit tx: Tx,
  id: Text,
  change: Edit<Terms>,
  saw_no_orders: Bool = false,
) -> Terms {
  var sheet = access.sheet(db, id)
  terms = change.over(sheet.terms)
  is_lower = terms.price < sheet.terms.price or terms.fee < sheet.terms.fee
  if saw_no_orders and not sheet.pieces.is_empty() and is_lower {
    fail calls.invalid(
      "This sheet has just had its first order. Check the price and the fee, and save again."
    )
  }

  sheet.set_terms(terms)
  db.sheets.put(id, sheet)
  waiting_list.go_through(edit db, edit tx, id)
  terms
}

// The order stays in its owner's list, with the reason.
export mutation remove_order(
  _: Staff,
  edit db: State,
  edit tx: Tx,
  sheet_id: Text,
  order_id: Text,
  reason: Reason,
) {
  // No waiting order is lost as the room is refilled.
  claim if succeeds {
    every id: Text {
      waiting_rules.leaves_fairly((old tx).user_id, old db, db, id)
    }
  }

  var sheet = access.sheet(db, sheet_id)
  owner_id = sheet.pieces.first_where(piece => piece.order_id == order_id)?.owner_id
    else fail calls.not_found("That order is no longer on this sheet.")
  sheet.remove_order(owner_id, order_id)
  db.sheets.put(sheet_id, sheet)
  db.removals.insert(order_id, Private(owner_id, Removal { reason }))
  notices.tell(edit tx, owner_id, sheet_id, sheet.terms.metal, :removed)
  spec emptied = db
  waiting_list.go_through(edit db, edit tx, sheet_id)
  proof waiting_list.refilling_keeps_the_rules(old db, emptied, db, sheet_id)
}

// Removes every order that the member has on the sheet by now, and mails them once.
export mutation remove_all_orders(
  _: Staff,
  edit db: State,
  edit tx: Tx,
  sheet_id: Text,
  member_id: Text,
  reason: Reason,
) {
  spec had = pieces_of((old db).sheets.row(sheet_id))
  spec is_open = (old db).sheets.row(sheet_id)?.stage == :open
  claim succeeds == (is_open and had.any(piece => piece.owner_id == member_id))
  claim if fails { identical(db, old db) }

  // All of their pieces go, and every other piece stays, here and on the other sheets. Only orders
  // that were waiting come on.
  spec kept = had.filter(piece => piece.owner_id != member_id)
  claim if succeeds and (old db).sheets.row(sheet_id) is some(was) {
    db.sheets.row(sheet_id) is some(now)
      and kept.size <= now.pieces.size
      and now.pieces[..kept.size] == kept
      and every piece in now.pieces[kept.size..] { had_waited(old db, db, piece) }
      and (now.terms, now.stage, now.pickups) == (was.terms, was.stage, was.pickups)
      and now.revision > was.revision
      and now.layout == was.layout + if was.is_reopened { 1 } else { 0 }
      and (now.is_safe_to_cut() or not was.is_safe_to_cut())
      and db.sheets.differs_only_at((old db).sheets, sheet_id)
      and waiting_list.moves_only_waiting(old db, db, sheet_id, was)
  }

  // Just those orders are given the reason.
  claim if succeeds {
    every id: Text {
      if had.any(piece => piece.belongs_to(member_id, id)) {
        not (old db).removals.has(id)
          and identical(db.removals.row(id), some(Private(member_id, Removal { reason })))
      } else {
        identical(db.removals.row(id), (old db).removals.row(id))
      }
    }
  }

  claim if succeeds and ledger.is_balanced(old db) {
    ledger.is_balanced(db) and joins_no_rows((old db).sheets.row(sheet_id), db.sheets.row(sheet_id))
  }

  claim notices.tell.calls.size == if succeeds { 1 } else { 0 }

  var sheet = access.sheet(db, sheet_id)
  order_ids = sheet.remove_orders_of(member_id)
  db.sheets.put(sheet_id, sheet)
  for done, order_id in order_ids {
    invariant every id: Text {
      order_ids[..done].has(id) or identical(db.removals.row(id), (old db).removals.row(id))
    }

    db.removals.insert(order_id, Private(member_id, Removal { reason }))
  }

  proof ledger.a_members_orders_go_with_their_pieces(old db, db, member_id, sheet_id)
  news: News = if order_ids.size == 1 { :removed } else { :all_removed }
  notices.tell(edit tx, member_id, sheet_id, sheet.terms.metal, news)
  spec emptied = db
  waiting_list.go_through(edit db, edit tx, sheet_id)
  proof waiting_list.refilling_keeps_the_rules(old db, emptied, db, sheet_id)
}

// Locks, reopens, cuts or cancels a sheet, if it's still at the revision that the steward saw.
// Disabling a member doesn't change that, so a lock also lists the disabled ones they were told of.
export mutation set_stage(
  _: Staff,
  edit db: State,
  edit tx: Tx,
  id: Text,
  seen: Seen<Int>,
  stage: Stage,
  told_of: List<Text> = [],
) {
  claim if succeeds and stage is :locked {
    every piece in pieces_of(db.sheets.row(id)) {
      (old tx).members.get(piece.owner_id)?.disabled != true or told_of.has(piece.owner_id)
    }
  }

  // `State.rules` asks these of every change. With them here, its proof needs no long search.
  claim if succeeds { joins_no_rows((old db).sheets.row(id), db.sheets.row(id)) }
  claim if succeeds {
    every other: Text {
      waiting_rules.leaves_fairly((old tx).user_id, old db, db, other)
    }
  }

  var sheet = access.sheet(db, id)
  seen.check_unchanged(sheet.revision)
  sheet.move_to(stage)
  if stage is :locked and sheet.owners().any(it => is_disabled(tx, it) and not told_of.has(it)) {
    fail calls.invalid(
      "A member with pieces here has been disabled. Check that, and lock it again."
    )
  }

  if stage is :canceled {
    for owner_id in sheet.owners() {
      notices.tell(edit tx, owner_id, id, sheet.terms.metal, :canceled)
    }
  }

  db.sheets.put(id, sheet)
  spec moved = db
  if stage is :open {
    waiting_list.go_through(edit db, edit tx, id)
    proof waiting_list.refilling_loses_no_order(old db, moved, db, id)
  }

  proof if ((old db).sheets.row(id), db.sheets.row(id)) is (some(was), some(now)) {
    sheet_rules.only_staying_rows_count(was, was, now)
  }
}

fn is_disabled(tx: Tx, member_id: Str) -> Bool { tx.members.get(member_id)?.disabled == true }

// Marks all of one member's pieces on a sheet.
export mutation set_pickup(
  _: Staff,
  edit db: State,
  edit tx: Tx,
  id: Text,
  member_id: Text,
  seen: Seen<Pickup>,
  pickup: Pickup,
) {
  var sheet = access.sheet(db, id)
  was = sheet.pickup_of(member_id)
  seen.check_unchanged(was)
  sheet.set_pickup(member_id, pickup)
  db.sheets.put(id, sheet)
  if was is :waiting and pickup is :ready {
    notices.tell(edit tx, member_id, id, sheet.terms.metal, :ready)
  }
}

// ## The waiting lists

// This doesn't take `db`, since a query that does can't read the accounts.
export query waiting_lists(staff: Staff) -> Demand {
  demand.shown(database.state(), database.members(), User.of_staff(staff))
}

export query count_waiting(_: Staff, db: State, metal: Text) -> Int { count_for_metal(db, metal) }

// It becomes a removed order like any other, which stays in its owner's list.
export mutation remove_waiting(_: Staff, edit db: State, edit tx: Tx, id: Text, reason: Reason) {
  stored = db.waiting.get(id)
    else fail calls.not_found("That order is no longer waiting. It may have just been placed.")
  needs = needs_of(stored)
  db.waiting.remove(id)
  db.orders.insert((stored.owner, id), order_from(stored, needs.joined_from))
  db.removals.insert(id, Private(stored.owner, Removal { reason, waited_for: needs.metal }))
  notices.tell(edit tx, stored.owner, needs.joined_from, needs.metal, :removed)
}
