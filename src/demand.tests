// What stewards see of the waiting lists, and do with them.
import server/scenarios { TestClient, checkpoint, wait }
import ../share/geometry { Plate }
import ../share/placing { blanks }
import ../share/terms { Terms }
import ./fixtures {
  change_terms, first_waiting, last_mail, mail_count, move, orders_on, plain_steel,
  sam_and_full_sheet, sam_and_sheet, still_waiting, wait_for, withdraw,
}
import ./main { play }
import ./my_pieces
import ./orders
import ./people { invited, invited_as }
import ./steward

with scenarios

// Such as "Steel 24.0%: Bo Cy" for each metal.
fn summary(sam: TestClient) -> List<Text> {
  sam.send(Server.steward.waiting_lists()).lists.map(list => {
    share = list.newest.map(sheet => "{sheet.share}%") else "no sheet"
    "{list.metal} {share}: {list.orders.map(order => copy order.owner).join(" ")}"
  })
}

test "each metal's share is of its newest sheet at any stage, without disabled members' orders" {
  play(() => {
    ((sam, id, _), (bo, bo_id), (cy, _)) = (sam_and_full_sheet(), invited("Bo"), invited("Cy"))
    expect summary(sam).is_empty()
    small = Terms {
      ..plain_steel(),
      metal: "STEEL",
      plate: Plate { width: 200, height: 200, gap: 5 },
    }

    ids = [Terms { ..small, metal: "Tin" }, small].map(
      it => sam.send(Server.steward.open_sheet(it))
    )
    for other in ids { move(sam, other, [:canceled]) }
    _ = wait_for(cy, id, blanks(2, 300, 200))
    _ = wait_for(bo, ids[0], blanks(1, 100, 100))
    _ = wait_for(bo, ids[1], blanks(1, 200, 100))
    expect summary(sam) == ["STEEL 350.0%: Cy Bo", "Tin 25.0%: Bo"]

    sam.send(Server.people.set_disabled(bo_id, true))
    expect summary(sam) == ["STEEL 300.0%: Cy Bo", "Tin 0.0%: Bo"]
    expect [" steel ", "tin", "Brass", ""].map(it => sam.send(Server.steward.count_waiting(it)))
      == [2, 1, 0, 0]
  })
}

test "only two who are waiting and have one name are given their addresses" {
  play(() => {
    (sam, id, _) = sam_and_full_sheet()
    for (member, _) in [
      invited_as("Alex", "alex"), invited_as("ann", "a2"), invited_as("alex", "am"),
    ] {
      for _ in 0..2 { _ = wait_for(member, id, blanks(1, 300, 200)) }
    }

    expect sam.send(Server.steward.waiting_lists()).owners.map(it => it.email else "")
      == ["alex@example.com", "", "am@example.com"]
  })
}

test "it keeps the metal that its owner saw, when its sheet is changed and when it's removed" {
  play(() => {
    ((sam, id), (bo, _), since) = (sam_and_sheet(plain_steel()), invited("Bo"), checkpoint())
    expect wait_for(bo, id, blanks(1, 300, 200), limit: 23.99) is none
    change_terms(sam, id, metal: "Tin", price: 1)
    expect summary(sam) == ["Steel no sheet: Bo"]

    waiting_id = first_waiting(sam)
    sam.send(Server.steward.remove_waiting(waiting_id, "We can't get steel"))
    [own] = bo.send(Server.my_pieces.list()) else panic("he has one")
    expect own.progress is :removed and own.reason == "We can't get steel" and own.cost == 0
    expect own.metal == "Steel" and own.sheet_id is none and summary(sam).is_empty()
    expect bo.send(Server.orders.withdraw(waiting_id)) fails e and e.message.contains("removed")
    expect sam.send(Server.steward.remove_waiting(waiting_id, "Again")) fails _
    wait(1m)
    expect mail_count(since, "bo") == 1
    expect last_mail(since, "bo").starts_with("Your order for Steel won't be cut.")
  })
}

test "a steward can't remove one as waiting once it has a place" {
  play(() => {
    ((sam, id, ann), (bo, _)) = (sam_and_full_sheet(), invited("Bo"))
    _ = wait_for(bo, id, blanks(1, 300, 200))
    removing = Server.steward.remove_waiting(first_waiting(sam), "Too late")
    withdraw(ann)
    expect sam.send(removing) fails e and e.message.contains("no longer waiting")
    expect orders_on(sam, id) == ["Bo 0 0 $24.00"]
  })
}

test "removing all of a member's orders from a sheet leaves their waiting ones" {
  play(() => {
    (sam, id, ann) = sam_and_full_sheet()
    _ = wait_for(ann, id, blanks(1, 300, 200), "Lid", limit: 1)
    ann_id = sam.send(Server.steward.waiting_lists()).owners[0].id
    sam.send(Server.steward.remove_all_orders(id, ann_id, "Too large"))
    expect still_waiting(ann) == ["Lid"] and orders_on(sam, id).is_empty()
  })
}
