// Who may see and do what. Queries and mutations get their rows from these functions, and don't
// test the user themselves. What only a steward may do is in steward.stet, whose exports all take
// `Staff`.
import server/backend { User }
import ./state { Sheet, State }

// Every member may see every sheet. These are by id, newest first.
pub fn sheets(db: State, _user: User) -> List<(Text, Sheet)> {
  db.sheets.all().reversed().to_list()
}
