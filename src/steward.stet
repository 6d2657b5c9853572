// What only a steward may do with a sheet.
import calls { Seen }
import server/backend { Staff, Tx }
import ../share/stages { Stage }
import ../share/terms { Terms }
import ./access
import ./sheet { Sheet }
import ./state { State }

// Returns the new sheet's id.
export mutation open_sheet(_: Staff, edit db: State, edit tx: Tx, terms: Terms) -> Text {
  id = tx.new_id()
  db.sheets.insert(id, Sheet { terms, opened_at: tx.now })
  id
}

// Locks, reopens, cuts or cancels a sheet, if it's still at the revision that the steward saw.
export mutation set_stage(_: Staff, edit db: State, id: Text, seen: Seen<Int>, stage: Stage) {
  var sheet = access.sheet(db, id)
  seen.check_unchanged(sheet.revision)
  sheet.move_to(stage)
  db.sheets.put(id, sheet)
}
