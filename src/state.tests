// These tests break each rule in `State.rules` on purpose. The mutations never do, so nothing else
// would notice if a rule were weakened or removed.
import ../share/geometry { Plate, Rect, rect }
import ../share/stages { Stage }
import ../share/terms { Terms }
import ./fixtures { steel }
import ./sheet { Piece }

fn piece(owner_id: Str, place: Rect) -> Piece {
  blank = Blank { width: place.width(), height: place.height(), may_turn: false }
  Piece { order_id: "{owner_id}'s", owner_id, blank, place }
}

// Ann has claimed 60% of the sheet, at its left.
fn anns_sheet(stage: Stage = :open) -> Sheet {
  pieces: List<Piece> = [piece("ann", rect(0, 0, 600, 500))]
  Sheet { terms: steel(), opened_at: Moment.epoch(), stage, pieces }
}

// Returns the rule that stops `user_id` from making this edit, or none. Sam is the only steward.
fn broken_rule(before: State, user_id: Str, make_edit: fn(edit State)) -> Text? {
  role = if user_id == "sam" { Role.steward } else { Role.member }
  var after = copy before, tx = saved_state.fake_tx(user_id, Moment.epoch(), role.rank())
  make_edit(edit after)
  saved_state.run_rules(before, after, edit tx)
  tx.broken_rule.map(rule => "{rule.text()}")
}

fn rule_against(user_id: Str, sheet: Sheet, make_edit: fn(edit Sheet)) -> Text? {
  var before = State {}, edited = copy sheet
  before.sheets.put("1", sheet)
  make_edit(edit edited)
  broken_rule(before, user_id, db => db.sheets.put("1", edited))
}

fn rule_against_adding(user_id: Str, added: Piece) -> Text? {
  rule_against(user_id, anns_sheet(), sheet => sheet.pieces.push(added))
}

test "only a steward can set someone else's name" {
  expect broken_rule(State {}, each("ann", "sam"), db => db.names.put("ann", "Ann")) is none
  expect broken_rule(State {}, "bo", db => db.names.put("ann", "Ann"))
    == "only a steward can set someone else's name"
}

test "only a steward opens a sheet" {
  sheet = Sheet { terms: steel(), opened_at: Moment.epoch() }
  expect broken_rule(State {}, "sam", db => db.sheets.put("1", sheet)) is none
  expect broken_rule(State {}, "ann", db => db.sheets.put("1", sheet))
    == "only a steward runs a sheet"
}

test "a piece can't overlap another, come too close or cross the edge" {
  expect rule_against_adding("bo", piece("bo", rect(605, 0, 395, 500))) is none
  bad = each(rect(10, 10, 5, 5), rect(604.9, 0, 9, 9), rect(605, 0, 395.1, 9), rect(605, 1, 9, 500))
  expect rule_against_adding("bo", piece("bo", bad)) == "every layout is safe to cut"
}

test "a piece is turned only with permission" {
  var turned = Piece { ..piece("bo", rect(0, 0, 30, 20)), place: rect(700, 0, 20, 30) }
  expect rule_against_adding("bo", turned) == "every layout is safe to cut"
  turned.blank.may_turn = true
  expect rule_against_adding("bo", turned) is none
}

test "a piece may deepen its row, but not so far that it runs into the next" {
  two_rows = Sheet {
    ..anns_sheet(),
    pieces: [piece("ann", rect(0, 0, 600, 100)), piece("cy", rect(0, 200, 600, 100))],
  }

  fair = each(rect(700, 0, 9, 195), rect(700, 105, 9, 90), rect(700, 200, 9, 300))
  expect rule_against("bo", two_rows, sheet => sheet.pieces.push(piece("bo", fair))) is none

  // It makes no difference where in the list the piece is saved.
  for bad in [rect(700, 0, 9, 195.1), rect(700, 0, 9, 500), rect(700, 104.9, 9, 100)] {
    for at in 0..=2 {
      expect rule_against("bo", two_rows, sheet => sheet.pieces.insert(at, piece("bo", bad)))
        == "a piece never spans two rows"
    }
  }
}

test "nobody orders in someone else's name" {
  expect rule_against_adding(each("bo", "sam"), piece("ann", rect(700, 0, 9, 9)))
    == "nobody orders in someone else's name"
}

test "nobody moves a piece or takes its place, not even a steward or its owner" {
  user_id = each("ann", "bo", "sam")
  replacement = piece(user_id, rect(1, 0, 600, 500))
  expect rule_against(user_id, anns_sheet(), sheet => sheet.pieces[0] = replacement)
    == "an accepted piece is never displaced"
}

test "only its owner changes an order" {
  blank = Blank { width: 9, height: 9, may_turn: false }
  anns = Private("ann", Order { sheet_id: "1", blank, quantity: 1, label: "Shim", note: "" })
  expect broken_rule(State {}, "ann", db => db.orders.put(("ann", "1"), anns)) is none
  expect broken_rule(State {}, "bo", db => db.orders.put((each("ann", "bo"), "1"), anns))
    == "only its owner changes an order"
}

test "only a steward locks a sheet, and only when enough is claimed" {
  expect rule_against("sam", anns_sheet(), sheet => sheet.stage = :locked) is none
  expect rule_against("ann", anns_sheet(), sheet => sheet.stage = :locked)
    == "only a steward runs a sheet"

  var short = anns_sheet()
  short.terms.target = 61
  expect rule_against("sam", short, sheet => sheet.stage = :locked)
    == "a sheet is locked only when enough is claimed"
}

test "a sheet can't skip a stage, come back from its last, or be deleted" {
  in_order = "a sheet goes through its stages in order"
  expect rule_against("sam", anns_sheet(), sheet => sheet.stage = :cut) == in_order
  expect rule_against("sam", anns_sheet(each(:cut, :canceled)), sheet => sheet.stage = :open)
    == in_order

  empty = Sheet { ..anns_sheet(), pieces: [] }
  expect broken_rule(State {}, "sam", db => db.sheets.put("1", Sheet { ..empty, stage: :cut }))
    == in_order
  var before = State {}
  before.sheets.put("1", empty)
  expect broken_rule(before, "sam", db => db.sheets.remove("1")) == in_order
}

test "only an open sheet can be changed" {
  closed = anns_sheet(each(:locked, :cut, :canceled))
  expect rule_against("bo", closed, sheet => sheet.pieces.push(piece("bo", rect(700, 0, 9, 9))))
    == "only an open sheet can be changed"
  expect rule_against("sam", closed, sheet => sheet.terms.target = 10)
    == "only an open sheet can be changed"
}

test "only its owner or a steward takes a piece off" {
  expect rule_against(each("ann", "sam"), anns_sheet(), sheet => sheet.pieces.clear()) is none
  expect rule_against("bo", anns_sheet(), sheet => sheet.pieces.clear())
    == "only its owner or a steward takes a piece off"
}

test "a sheet with orders keeps its metal, size and gap, and gets no dearer" {
  plate = steel().plate
  changed = each(
    Terms { ..steel(), metal: "Tin" },
    Terms { ..steel(), plate: Plate { ..plate, width: 2000 } },
    Terms { ..steel(), plate: Plate { ..plate, gap: 1 } },
    Terms { ..steel(), price: 200.01 },
  )

  expect rule_against("sam", anns_sheet(), sheet => sheet.terms = changed)
    == "a sheet with orders keeps its metal, size and gap, and gets no dearer"
  expect rule_against("sam", Sheet { ..anns_sheet(), pieces: [] }, sheet => sheet.terms = changed)
    is none
  expect rule_against("sam", anns_sheet(), sheet => sheet.terms.price = 199) is none
}

test "only a steward says why an order was removed" {
  removal = Private("ann", Removal { reason: "Asked me to" })
  expect broken_rule(State {}, "sam", db => db.removals.put("1", removal)) is none
  expect broken_rule(State {}, "ann", db => db.removals.put("1", removal))
    == "only a steward says why an order was removed"
}

test "only a steward marks pieces ready, and only after their sheet is cut" {
  expect rule_against("sam", anns_sheet(:cut), sheet => sheet.pickups["ann"] = :ready) is none
  expect rule_against("ann", anns_sheet(:cut), sheet => sheet.pickups["ann"] = :ready)
    == "only a steward runs a sheet"
  uncut = anns_sheet(each(:open, :locked, :canceled))
  expect rule_against("sam", uncut, sheet => sheet.pickups["ann"] = :ready)
    == "pieces are ready only after their sheet is cut"
}
