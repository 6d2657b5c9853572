// The lemmas that waiting_list.stet's claims, and its callers', rest on.
part of waiting_list

// The store's rules compare the start of a change with its end, and `go_through`'s claims cover
// only the second half. So each call that takes orders off a sheet ends with this, which joins the
// two. `emptied` is the state once they've come off, and before the list is gone through.
pub proof fn refilling_keeps_the_rules(
  before: State,
  emptied: State,
  after: State,
  sheet_id: Text,
) {
  spec was = before.sheets.row(sheet_id)
  spec kept = emptied.sheets.row(sheet_id)
  spec now = after.sheets.row(sheet_id)

  // The first half only takes orders off.
  require was?.terms == kept?.terms and identical(before.waiting, emptied.waiting)
  require every piece in pieces_of(kept) { pieces_of(was).has(piece) }
  require kept?.is_safe_to_cut() == true or was?.is_safe_to_cut() == false
  require if is_balanced(before) { is_balanced(emptied) }
  require every id: Text {
    if before.waiting.row(id) is some(stored) {
      before.orders.has((stored.owner, id)) == emptied.orders.has((stored.owner, id))
    }
  }

  // The second only places those that were waiting.
  require only_places_waiting(emptied, after, sheet_id)
  require if is_balanced(emptied) { is_balanced(after) }
  require every piece in pieces_of(now)[pieces_of(kept).size..] { had_waited(before, after, piece) }

  claim now?.is_safe_to_cut() == true or was?.is_safe_to_cut() == false
  claim if is_balanced(before) { is_balanced(after) and joins_no_rows(was, now) }
  claim every user_id: Text {
    every id: Text { waiting_rules.leaves_fairly(user_id, before, after, id) }
  }

  refilling_joins_no_rows(before, emptied, after, sheet_id)
  refilling_loses_no_order(before, emptied, after, sheet_id)
}

proof fn refilling_joins_no_rows(before: State, emptied: State, after: State, sheet_id: Text) {
  spec was = pieces_of(before.sheets.row(sheet_id))
  spec kept = pieces_of(emptied.sheets.row(sheet_id))
  spec now = pieces_of(after.sheets.row(sheet_id))

  require only_places_waiting(emptied, after, sheet_id)
  require before.sheets.row(sheet_id)?.terms == emptied.sheets.row(sheet_id)?.terms
  require every piece in kept { was.has(piece) }
  require every piece in now[kept.size..] { had_waited(before, after, piece) }

  claim if is_balanced(before) {
    joins_no_rows(before.sheets.row(sheet_id), after.sheets.row(sheet_id))
  }

  if is_balanced(before) {
    prove every piece in was { before.orders.has((piece.owner_id, piece.order_id)) } by {
      ledger.a_piece_has_an_order(before, sheet_id, piece)
    }

    prove every piece in was { now.has(piece) == kept.has(piece) }
    if (before.sheets.row(sheet_id), emptied.sheets.row(sheet_id), after.sheets.row(sheet_id))
        is (some(first), some(middle), some(last)) {
      sheet_rules.only_staying_rows_count(first, middle, last)
    }
  }
}

pub proof fn refilling_loses_no_order(before: State, emptied: State, after: State, sheet_id: Text) {
  require only_places_waiting(emptied, after, sheet_id)
    and identical(before.waiting, emptied.waiting)
  require every id: Text {
    if before.waiting.row(id) is some(stored) {
      before.orders.has((stored.owner, id)) == emptied.orders.has((stored.owner, id))
    }
  }

  claim every user_id: Text {
    every id: Text { waiting_rules.leaves_fairly(user_id, before, after, id) }
  }
}

proof fn a_turn_is_had_now(had: Size, sheet: Sheet, id: Text, needs: WaitingNeeds) {
  require every i in had..sheet.pieces.size { sheet.pieces[i].order_id < id }
  require not has_room(sheet.terms.plate, sheet.places(), needs)
  claim had_its_turn(had, sheet, id, needs)

  prove sheet.places()[..sheet.pieces.size] == sheet.places()
}

proof fn later_orders_undo_no_turn(
  had: Size,
  was: Sheet,
  now: Sheet,
  id: Text,
  needs: WaitingNeeds,
) {
  require had <= was.pieces.size and extends(was, now) and had_its_turn(had, was, id, needs)
  require every i in was.pieces.size..now.pieces.size { now.pieces[i].order_id > id }
  claim had_its_turn(had, now, id, needs)

  prove every ahead in had..=was.pieces.size { now.places()[..ahead] == was.places()[..ahead] }
}
