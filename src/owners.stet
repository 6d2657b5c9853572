// What only stewards are told about the members who have pieces on a sheet.
import unicode
import server/backend { User }
import server/members { Members }
import ./access
import ./account
import ./state { database, State }

// `email` is there only if another member who is listed with them has the same name.
pub data Owner { key id: Text, name: Text, email: Text?, is_disabled: Bool }

// This is empty unless the user is a steward. It's apart from `sheets.one`, since a query that
// takes `db` can't read the accounts.
export query on_sheet(user: User, id: Text) -> List<Owner> {
  shown(database.state(), database.members(), user, id)
}

pub fn shown(db: State, accounts: Members, user: User, sheet_id: Str) -> List<Owner> {
  marked(db, accounts, user, access.sheet(db, sheet_id).owners())
}

pub fn marked(db: State, accounts: Members, user: User, ids: [Text]) -> List<Owner> {
  names = ids.map(id => unicode.name_key(account.name_of(db, id)))
  ids.filter_map(id => {
    (member, name) = (try access.account(accounts, user, id), account.name_of(db, id))
    key = unicode.name_key(name)
    has_namesake = names.count(other => other == key) > 1
    some(Owner {
      id,
      name,
      email: if has_namesake { member.name } else { none },
      is_disabled: member.disabled,
    })
  })
}
