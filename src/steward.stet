// What only a steward may do with a sheet.
import server/backend { Staff, Tx }
import ../share/terms { Terms }
import ./sheet { Sheet }
import ./state { State }

// Returns the new sheet's id.
export mutation open_sheet(_: Staff, edit db: State, edit tx: Tx, terms: Terms) -> Text {
  id = tx.new_id()
  db.sheets.insert(id, Sheet { terms, opened_at: tx.now })
  id
}
