// What every member sees of the sheets.
import server/backend { User }
import ../share/terms { Terms }
import ./access
import ./state { State }

pub data SheetCard { key id: Text, terms: Terms }

export query current(user: User, db: State) -> List<SheetCard> {
  access.sheets(db, user).map(((id, sheet)) => SheetCard { id, terms: sheet.terms })
}
