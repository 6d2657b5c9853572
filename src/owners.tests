// What stewards are told about the members on a sheet: who is disabled, and which is which.
import server/scenarios
import ../share/placing { blanks }
import ./fixtures { newest_order, order, plain_steel, sam_and_plain_sheet }
import ./main { play }
import ./orders
import ./people { invited, invited_as }
import ./sheets
import ./steward

with scenarios

test "a disabled member's orders stay and count, and only stewards are told" {
  play(() => {
    ((sam, id), (ann, ann_id), (bo, _)) = (sam_and_plain_sheet(), invited("ann"), invited("bo"))
    order(ann, id, blanks(1, 500, 300))
    order(bo, id, blanks(1, 200, 100))
    for is_disabled in [true, false] {
      sam.send(Server.people.set_disabled(ann_id, is_disabled))
      expect sam.send(Server.owners.on_sheet(id)).map(it => (copy it.name, it.is_disabled))
        == [("ann", is_disabled), ("bo", false)]
      expect bo.send(Server.owners.on_sheet(id)).is_empty()
      expect bo.send(Server.sheets.one(id)).claimed == 34
    }
  })
}

test "stewards get an address only while two with pieces on one sheet have the same name" {
  (first, second) = each(("Alex", "alex"), ("Zoë", "ZOE\u{308}"), ("Alex", " Alex "))
  play(() => {
    ((sam, id), (bo, _)) = (sam_and_plain_sheet(), invited("bo"))
    ((one, _), (other, _)) = (invited_as(first, "alex"), invited_as(second, "am"))
    for member in [copy one, copy bo, copy one] { order(member, id, blanks(2, 9, 9)) }
    order(other, sam.send(Server.steward.open_sheet(plain_steel())), blanks(1, 9, 9))
    expect addresses(sam, id) == ["", ""]

    order(other, id, blanks(1, 9, 9))
    expect addresses(sam, id) == ["alex@example.com", "", "am@example.com"]
    expect addresses(one, id).is_empty() and addresses(bo, id).is_empty()
    other.send(Server.orders.withdraw(newest_order(sam, id)))
    expect addresses(sam, id) == ["", ""]
  })
}

fn addresses(client: scenarios.TestClient, id: Str) -> List<Text> {
  client.send(Server.owners.on_sheet(id)).map(it => it.email else "")
}
