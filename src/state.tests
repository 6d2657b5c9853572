// These tests break each rule in `State.rules` on purpose. The mutations never do, so nothing else
// would notice if a rule were weakened or removed.
import ../share/geometry { Plate, Rect, rect }
import ../share/stages { Stage }
import ../share/terms { Terms }
import ./fixtures { steel }
import ./sheet { Piece }

fn piece(owner_id: Str, place: Rect) -> Piece {
  blank = Blank { width: place.width(), height: place.height(), may_turn: false }
  Piece { order_id: "{owner_id}'s", owner_id, blank, place }
}

// Ann has claimed 60% of the sheet, at its left.
fn anns_sheet(stage: Stage = :open) -> Sheet {
  pieces: List<Piece> = [piece("ann", rect(0, 0, 600, 500))]
  Sheet { terms: steel(), opened_at: Moment.epoch(), stage, pieces }
}

// Returns the rule that stops `user_id` from making this edit, or none. Sam is the only steward.
fn broken_rule(before: State, user_id: Str, make_edit: fn(edit State)) -> Text? {
  role = if user_id == "sam" { Role.steward } else { Role.member }
  var after = copy before, tx = saved_state.fake_tx(user_id, Moment.epoch(), role.rank())
  make_edit(edit after)
  saved_state.run_rules(before, after, edit tx)
  tx.broken_rule.map(rule => "{rule.text()}")
}

fn order_for(pieces: [Piece]) -> Private<Order> {
  (blank, quantity) = (pieces[0].blank, pieces.size)
  Private(pieces[0].owner_id, Order { sheet_id: "1", blank, quantity, label: "Shim", note: "" })
}

fn removal_for(owner_id: Str) -> Private<Removal> {
  Private(owner_id, Removal { reason: "Asked me to" })
}

// Saves the sheet as sheet 1, and brings the orders and removals into line as a mutation would.
fn save(edit db: State, user_id: Str, sheet: Sheet) {
  for gone in db.sheets.get("1")?.pieces else [] {
    if not sheet.places_of(gone.owner_id, gone.order_id).is_empty() { continue }
    if gone.owner_id == user_id {
      db.orders.remove((gone.owner_id, gone.order_id))
    } else {
      db.removals.put(gone.order_id, removal_for(gone.owner_id))
    }
  }

  for kept in sheet.pieces {
    if db.orders.has((kept.owner_id, kept.order_id)) { continue }
    order = order_for(sheet.pieces.filter(other => other.order_id == kept.order_id))
    db.orders.put((kept.owner_id, kept.order_id), order)
  }

  db.sheets.put("1", Sheet { ..sheet, revision: (db.sheets.get("1")?.revision else 0) + 1 })
}

fn state_with(sheet: Sheet) -> State {
  var db = State {}
  save(edit db, "sam", sheet)
  db
}

fn rule_against(user_id: Str, sheet: Sheet, make_edit: fn(edit Sheet)) -> Text? {
  var edited = copy sheet
  make_edit(edit edited)
  broken_rule(state_with(sheet), user_id, db => save(edit db, user_id, edited))
}

fn rule_against_adding(user_id: Str, added: Piece) -> Text? {
  rule_against(user_id, anns_sheet(), sheet => sheet.pieces.push(added))
}

test "only a steward can set someone else's name" {
  expect broken_rule(State {}, each("ann", "sam"), db => db.names.put("ann", "Ann")) is none
  expect broken_rule(State {}, "bo", db => db.names.put("ann", "Ann"))
    == "only a steward can set someone else's name"
}

test "only a steward opens a sheet" {
  sheet = Sheet { terms: steel(), opened_at: Moment.epoch() }
  expect broken_rule(State {}, "sam", db => db.sheets.put("1", sheet)) is none
  expect broken_rule(State {}, "ann", db => db.sheets.put("1", sheet))
    == "only a steward runs a sheet"
}

test "a piece can't overlap another, come too close or cross the edge" {
  expect rule_against_adding("bo", piece("bo", rect(605, 0, 395, 500))) is none
  bad = each(rect(10, 10, 5, 5), rect(604.9, 0, 9, 9), rect(605, 0, 395.1, 9), rect(605, 1, 9, 500))
  expect rule_against_adding("bo", piece("bo", bad)) == "every layout is safe to cut"
}

test "a piece is turned only with permission" {
  var turned = Piece { ..piece("bo", rect(0, 0, 30, 20)), place: rect(700, 0, 20, 30) }
  expect rule_against_adding("bo", turned) == "every layout is safe to cut"
  turned.blank.may_turn = true
  expect rule_against_adding("bo", turned) is none
}

test "a piece may deepen its row, but not so far that it runs into the next" {
  two_rows = Sheet {
    ..anns_sheet(),
    pieces: [piece("ann", rect(0, 0, 600, 100)), piece("cy", rect(0, 200, 600, 100))],
  }

  fair = each(rect(700, 0, 9, 195), rect(700, 105, 9, 90), rect(700, 200, 9, 300))
  expect rule_against("bo", two_rows, sheet => sheet.pieces.push(piece("bo", fair))) is none

  // It makes no difference where in the list the piece is saved.
  for bad in [rect(700, 0, 9, 195.1), rect(700, 0, 9, 500), rect(700, 104.9, 9, 100)] {
    for at in 0..=2 {
      expect rule_against("bo", two_rows, sheet => sheet.pieces.insert(at, piece("bo", bad)))
        == "a piece never spans two rows"
    }
  }
}

test "nobody orders in someone else's name" {
  expect rule_against_adding(each("bo", "sam"), piece("ann", rect(700, 0, 9, 9)))
    == "nobody orders in someone else's name"
}

test "nobody moves a piece or takes its place, not even a steward or its owner" {
  user_id = each("ann", "bo", "sam")
  replacement = piece(user_id, rect(1, 0, 600, 500))
  expect rule_against(user_id, anns_sheet(), sheet => sheet.pieces[0] = replacement)
    == "an accepted piece is never displaced"
}

test "only its owner changes an order" {
  empty = state_with(Sheet { ..anns_sheet(), pieces: [] })
  expect broken_rule(empty, "ann", db => save(edit db, "ann", anns_sheet())) is none
  anns = order_for(anns_sheet().pieces)
  expect broken_rule(empty, "bo", db => db.orders.put((each("ann", "bo"), "1"), anns))
    == "only its owner changes an order"
}

test "only a steward locks a sheet, and only when enough is claimed" {
  expect rule_against("sam", anns_sheet(), sheet => sheet.stage = :locked) is none
  expect rule_against("ann", anns_sheet(), sheet => sheet.stage = :locked)
    == "only a steward runs a sheet"

  var short = anns_sheet()
  short.terms.target = 61
  expect rule_against("sam", short, sheet => sheet.stage = :locked)
    == "a sheet is locked only when enough is claimed"
}

test "a sheet can't skip a stage, come back from its last, or be deleted" {
  in_order = "a sheet goes through its stages in order"
  expect rule_against("sam", anns_sheet(), sheet => sheet.stage = :cut) == in_order
  expect rule_against("sam", anns_sheet(each(:cut, :canceled)), sheet => sheet.stage = :open)
    == in_order

  empty = Sheet { ..anns_sheet(), pieces: [] }
  expect broken_rule(State {}, "sam", db => db.sheets.put("1", Sheet { ..empty, stage: :cut }))
    == in_order
  var before = State {}
  before.sheets.put("1", empty)
  expect broken_rule(before, "sam", db => db.sheets.remove("1")) == in_order
}

test "only an open sheet can be changed" {
  closed = anns_sheet(each(:locked, :cut, :canceled))
  expect rule_against("bo", closed, sheet => sheet.pieces.push(piece("bo", rect(700, 0, 9, 9))))
    == "only an open sheet can be changed"
  expect rule_against("sam", closed, sheet => sheet.terms.target = 10)
    == "only an open sheet can be changed"
}

test "only its owner or a steward takes a piece off" {
  expect rule_against(each("ann", "sam"), anns_sheet(), sheet => sheet.pieces.clear()) is none
  expect rule_against("bo", anns_sheet(), sheet => sheet.pieces.clear())
    == "only its owner or a steward takes a piece off"
}

test "a sheet with orders keeps its metal, size and gap, and gets no dearer" {
  plate = steel().plate
  changed = each(
    Terms { ..steel(), metal: "Tin" },
    Terms { ..steel(), plate: Plate { ..plate, width: 2000 } },
    Terms { ..steel(), plate: Plate { ..plate, gap: 1 } },
    Terms { ..steel(), price: 200.01 },
    Terms { ..steel(), fee: 0.01 },
    Terms { ..steel(), price: 100, fee: 60.01 },
  )

  expect rule_against("sam", anns_sheet(), sheet => sheet.terms = changed)
    == "a sheet with orders keeps its metal, size and gap, and gets no dearer"
  expect rule_against("sam", Sheet { ..anns_sheet(), pieces: [] }, sheet => sheet.terms = changed)
    is none
  expect rule_against("sam", anns_sheet(), sheet => sheet.terms.price = 199) is none
  made_up_for = Terms { ..steel(), price: 100, fee: 60 }
  expect rule_against("sam", anns_sheet(), sheet => sheet.terms = made_up_for) is none
}

test "only a steward says why an order was removed" {
  (before, emptied) = (state_with(anns_sheet()), Sheet { ..anns_sheet(), pieces: [] })
  expect broken_rule(before, "sam", db => save(edit db, "sam", emptied)) is none
  expect broken_rule(before, "ann", db => save(edit db, "sam", emptied))
    == "only a steward says why an order was removed"
}

test "only a steward marks pieces ready, and only after their sheet is cut" {
  expect rule_against("sam", anns_sheet(:cut), sheet => sheet.pickups["ann"] = :ready) is none
  expect rule_against("ann", anns_sheet(:cut), sheet => sheet.pickups["ann"] = :ready)
    == "only a steward runs a sheet"
  uncut = anns_sheet(each(:open, :locked, :canceled))
  expect rule_against("sam", uncut, sheet => sheet.pickups["ann"] = :ready)
    == "pieces are ready only after their sheet is cut"
}

test "a change to a sheet's pieces, terms or stage takes a new revision" {
  was = anns_sheet()
  edited = each(
    Sheet { ..was, pieces: [] },
    Sheet { ..was, terms: Terms { ..steel(), price: 199 } },
    Sheet { ..was, stage: :locked },
    Sheet { ..was, revision: 0 },
  )

  expect broken_rule(state_with(was), "sam", db => db.sheets.put("1", edited))
    == "a sheet that has changed has a new revision"
}

test "a locked layout's number is never given to other pieces" {
  reused = "a locked layout's number is never given to another"
  locked = Sheet { ..anns_sheet(:locked), layout: 2 }
  reopened = Sheet { ..locked, stage: :open, is_reopened: true }
  expect rule_against("sam", locked, sheet => sheet = reopened) is none
  expect rule_against("sam", locked, sheet => sheet.stage = :open) == reused
  expect rule_against("bo", reopened, sheet => sheet.is_reopened = false) == reused

  (layout, bos) = (each(1..=3), piece("bo", rect(700, 0, 9, 9)))
  for pieces in [List<Piece>(), reopened.pieces + [bos]] {
    user_id = if pieces.is_empty() { "ann" } else { "bo" }
    expect rule_against(user_id, reopened, sheet => sheet = Sheet { ..reopened, pieces, layout })
      == if layout == 3 { none } else { reused }
  }
}

// ## An order and its pieces

const untied = "an order has all of its pieces, or a reason why it has none"

// Ann has one order, for two pieces.
fn anns_pair() -> Sheet {
  Sheet {
    ..anns_sheet(),
    pieces: [piece("ann", rect(0, 0, 9, 9)), piece("ann", rect(20, 0, 9, 9))],
  }
}

// This edits the sheet alone, and leaves the orders as they are.
fn edit_pieces(edit db: State, make_edit: fn(edit List<Piece>)) {
  expect db.sheets.update("1", sheet => {
    make_edit(edit sheet.pieces)
    sheet.revision += 1
  })
}

test "an order's pieces can't come off in part, or gain one" {
  before = state_with(anns_pair())
  expect broken_rule(
    before,
    each("ann", "sam"),
    db => edit_pieces(edit db, pieces => pieces.truncate(1)),
  ) == untied
  third = piece("ann", rect(40, 0, 9, 9))
  expect broken_rule(before, "ann", db => edit_pieces(edit db, pieces => pieces.push(third)))
    == untied
}

test "pieces come off only if their order is withdrawn, or its owner is given a reason" {
  before = state_with(anns_pair())
  expect broken_rule(
    before,
    each("ann", "sam"),
    db => edit_pieces(edit db, pieces => pieces.clear()),
  ) == untied

  for reader in ["ann", "bo"] {
    broken = broken_rule(before, "sam", db => {
      edit_pieces(edit db, pieces => pieces.clear())
      db.removals.put("ann's", removal_for(reader))
    })

    expect broken == if reader == "ann" { none } else { untied }
  }
}

test "an order that's withdrawn or removed leaves no piece behind" {
  before = state_with(anns_pair())
  expect broken_rule(before, "ann", db => db.orders.remove(("ann", "ann's"))) == untied
  expect broken_rule(before, "sam", db => db.removals.put("ann's", removal_for("ann"))) == untied
}

test "an order is saved with its pieces' sheet, size, permission and quantity" {
  blank = Blank { width: 9, height: 9, may_turn: false }
  right = Order { sheet_id: "1", blank, quantity: 2, label: "Shim", note: "" }
  order = each(
    right,
    Order { ..right, sheet_id: "2" },
    Order { ..right, blank: Blank { ..blank, width: 9.1 } },
    Order { ..right, blank: Blank { ..blank, may_turn: true } },
    Order { ..right, quantity: 1 },
    Order { ..right, quantity: 3 },
  )

  broken = broken_rule(state_with(Sheet { ..anns_pair(), pieces: [] }), "ann", db => {
    edit_pieces(edit db, pieces => pieces.append(anns_pair().pieces))
    db.orders.put(("ann", "ann's"), Private("ann", order))
  })

  expect broken == if order == right { none } else { untied }
}

test "neither a piece nor an order is saved without the other" {
  empty = state_with(Sheet { ..anns_pair(), pieces: [] })
  expect broken_rule(
    empty,
    "ann",
    db => edit_pieces(edit db, pieces => pieces.append(anns_pair().pieces)),
  ) == untied
  order = order_for(anns_pair().pieces)
  expect broken_rule(each(empty, State {}), "ann", db => db.orders.put(("ann", "ann's"), order))
    == untied
}

test "an order can't be cut down to fewer pieces" {
  broken = broken_rule(state_with(anns_pair()), "ann", db => {
    edit_pieces(edit db, pieces => pieces.truncate(1))
    db.orders.put(("ann", "ann's"), order_for(anns_pair().pieces[..1]))
  })

  expect broken == "an order is never edited"
}

test "a removed order keeps its reason, and its place in its owner's list" {
  var before = state_with(anns_pair())
  save(edit before, "sam", Sheet { ..anns_pair(), pieces: [] })
  reworded = Private("ann", Removal { reason: "No reason" })
  expect broken_rule(before, "sam", db => db.removals.put("ann's", reworded))
    == "a removed order stays removed"
  expect broken_rule(before, "sam", db => db.removals.remove("ann's"))
    == "a removed order stays removed"
  expect broken_rule(before, "ann", db => db.orders.remove(("ann", "ann's"))) == untied
}

// ## Waiting orders

// Bo's is for one piece of 100 × 100, which costs $4.
fn waiting_for(
  owner_id: Str,
  metal: Metal = " MILD steel, 2 mm",
  limit: Price = 4,
) -> Private<Waiting> {
  blank = Blank { width: 100, height: 100, may_turn: false }
  order = Order { sheet_id: "1", blank, quantity: 1, label: "Shim", note: "" }
  Private(owner_id, Waiting { order, metal, limit })
}

fn with_bo_waiting(sheet: Sheet, stored: Private<Waiting> = waiting_for("bo")) -> State {
  var db = state_with(sheet)
  db.waiting.put("bo's", stored)
  db
}

test "only its owner adds a waiting order, and nobody edits it" {
  (user_id, rule) =
    (each("bo", "ann", "sam"), "only its owner adds a waiting order, and nobody edits it")
  expect broken_rule(State {}, user_id, db => db.waiting.put("bo's", waiting_for("bo")))
    == if user_id == "bo" { none } else { rule }
  dearer = waiting_for("bo", limit: 5)
  expect broken_rule(with_bo_waiting(anns_sheet()), user_id, db => db.waiting.put("bo's", dearer))
    == rule
}

test "a member has up to 10 orders waiting, and a metal 50" {
  var before = State {}
  for i in 0..50 { before.waiting.put("{i}", waiting_for("{i / 10}")) }
  for (user_id, metal) in [("0", Metal("Tin")), ("bo", "Mild steel, 2 mm"), ("bo", "Tin")] {
    broken = broken_rule(before, user_id, db => db.waiting.put("new", waiting_for(user_id, metal)))
    expect broken
      == if user_id == "bo" and metal == "Tin" {
        none
      } else {
        "a member has up to 10 orders waiting, and a metal 50"
      }
  }
}

test "nobody but its owner can just drop a waiting order" {
  user_id = each("bo", "ann", "sam")
  expect broken_rule(with_bo_waiting(anns_sheet()), user_id, db => db.waiting.remove("bo's"))
    == if user_id == "bo" { none } else { unfair }
}

const unfair = "a waiting order is never lost, or placed on other terms"

// Saves `sheet` with Bo's waiting order on it too.
fn place_bos(
  edit db: State,
  user_id: Str,
  take sheet: Sheet,
  place: Rect = rect(700, 0, 100, 100),
) {
  sheet.pieces.push(piece("bo", place))
  save(edit db, user_id, sheet)
  db.waiting.remove("bo's")
}

test "a waiting order is placed only as it was asked for, on its metal and within its limit" {
  (user_id, fair) = (each("ann", "bo", "sam"), waiting_for("bo"))
  for stored in [fair, waiting_for("bo", metal: "Tin"), waiting_for("bo", limit: 3.99)] {
    before = with_bo_waiting(anns_sheet(), stored)
    expect broken_rule(before, user_id, db => place_bos(edit db, user_id, anns_sheet()))
      == if stored == fair { none } else { unfair }
  }

  smaller = rect(700, 0, 100, 99)
  before = with_bo_waiting(anns_sheet())
  expect broken_rule(before, user_id, db => place_bos(edit db, user_id, anns_sheet(), smaller))
    == unfair
}

test "one that's placed has to leave its list, and have its pieces" {
  before = with_bo_waiting(anns_sheet())
  expect broken_rule(before, "ann", db => {
    place_bos(edit db, "ann", anns_sheet())
    db.waiting.put("bo's", waiting_for("bo"))
  }) == "nobody orders in someone else's name"

  expect broken_rule(before, "ann", db => {
    db.orders.put(("bo", "bo's"), waiting_rules.order_from(waiting_for("bo"), "1"))
    db.waiting.remove("bo's")
  }) == untied
}

test "it may take the room that the same change frees, but nothing else may, and no piece moves" {
  (before, corner) = (with_bo_waiting(anns_sheet()), rect(0, 0, 100, 100))
  emptied = Sheet { ..anns_sheet(), pieces: [] }
  expect broken_rule(before, "ann", db => place_bos(edit db, "ann", emptied, corner)) is none

  moved = Sheet { ..emptied, pieces: [piece("ann", rect(400, 0, 600, 500))] }
  expect broken_rule(before, "ann", db => place_bos(edit db, "ann", moved, corner))
    == "an accepted piece is never displaced"
}

test "it may go on a sheet that's being reopened, but not on one that's locked or being locked" {
  for (was, now) in [(Stage.locked, Stage.open), (:locked, :locked), (:open, :locked)] {
    sheet = Sheet { ..anns_sheet(now), layout: 2 }
    expect broken_rule(
      with_bo_waiting(anns_sheet(was)),
      "sam",
      db => place_bos(edit db, "sam", sheet),
    ) == if now is :open { none } else { "only an open sheet can be changed" }
  }

  // The steward's own order wasn't waiting.
  own = Sheet {
    ..anns_sheet(),
    layout: 2,
    pieces: anns_sheet().pieces + [piece("sam", rect(700, 0, 9, 9))],
  }

  expect rule_against("sam", anns_sheet(:locked), sheet => sheet = own)
    == "only an open sheet can be changed"
}

test "only a steward removes someone's waiting order, and its owner keeps it with the reason" {
  user_id = each("ann", "sam")
  broken = broken_rule(with_bo_waiting(anns_sheet(:locked)), user_id, db => {
    db.orders.put(("bo", "bo's"), waiting_rules.order_from(waiting_for("bo"), "1"))
    db.removals.put("bo's", removal_for("bo"))
    db.waiting.remove("bo's")
  })

  expect broken
    == if user_id == "sam" { none } else { "only a steward says why an order was removed" }
}
