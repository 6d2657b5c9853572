// What stewards are told about the members on a sheet: who is disabled, and which is which.
import calls { Seen }
import test_tabs { css }
import server/scenarios { TestClient, becomes_true, wait }
import ../share/placing { blanks }
import ./fixtures { move, newest_order, order, plain_steel, sam_and_sheet }
import ./main { play }
import ./orders
import ./people { invited, invited_as }
import ./sheets
import ./steward

with scenarios

test "a disabled member's orders stay and count, and only stewards are told" {
  play(() => {
    ((sam, id), (ann, ann_id), (bo, _)) =
      (sam_and_sheet(plain_steel()), invited("ann"), invited("bo"))
    order(ann, id, blanks(1, 500, 300))
    order(bo, id, blanks(1, 200, 100))
    for is_disabled in [true, false] {
      sam.send(Server.people.set_disabled(ann_id, is_disabled))
      expect sam.send(Server.owners.on_sheet(id)).map(it => (copy it.name, it.is_disabled))
        == [("ann", is_disabled), ("bo", false)]
      expect bo.send(Server.owners.on_sheet(id)).is_empty()
      expect bo.send(Server.sheets.one(id)).claimed == 34
    }
  })
}

test "stewards get an address only while two with pieces on one sheet have the same name" {
  (first, second) = each(("Alex", "alex"), ("Zoë", "ZOE\u{308}"), ("Alex", " Alex "))
  play(() => {
    ((sam, id), (bo, _)) = (sam_and_sheet(plain_steel()), invited("bo"))
    ((one, _), (other, _)) = (invited_as(first, "alex"), invited_as(second, "am"))
    for member in [copy one, copy bo, copy one] { order(member, id, blanks(2, 9, 9)) }
    order(other, sam.send(Server.steward.open_sheet(plain_steel())), blanks(1, 9, 9))
    expect addresses(sam, id) == ["", ""]

    order(other, id, blanks(1, 9, 9))
    expect addresses(sam, id) == ["alex@example.com", "", "am@example.com"]
    expect addresses(one, id).is_empty() and addresses(bo, id).is_empty()
    other.send(Server.orders.withdraw(newest_order(sam, id)))
    expect addresses(sam, id) == ["", ""]
  })
}

fn addresses(client: TestClient, id: Str) -> List<Text> {
  client.send(Server.owners.on_sheet(id)).map(it => it.email else "")
}

// ## On the page

const members_column = "tbody td:first-child"

test "stewards see who is disabled among the orders and in the hand-out list" with test_tabs {
  play(() => {
    ((sam, id), (ann, ann_id), (bo, _)) =
      (sam_and_sheet(plain_steel()), invited("Ann"), invited("Bo"))
    order(ann, id, blanks(1, 500, 300))
    order(bo, id, blanks(1, 200, 100))
    (desk, bos) = (sam.open_tab("/sheets/{id}"), bo.open_tab("/sheets/{id}"))
    sam.send(Server.people.set_disabled(ann_id, true))
    expect becomes_true(5s, () => desk.texts(css(members_column)) == ["Ann Disabled", "Bo"])
    expect desk.is_visible("34% claimed")
    sam.send(Server.people.set_disabled(ann_id, false))
    expect becomes_true(5s, () => desk.texts(css(members_column)) == ["Ann", "Bo"])

    move(sam, id, [:locked, :cut])
    sam.send(Server.people.set_disabled(ann_id, true))
    desk.reload()
    expect desk.texts(css(".pickups li > div"))
      == ["Ann Disabled 1 piece · $60.00", "Bo 1 piece · $8.00"]
    bos.reload()
    expect bos.texts(css(members_column)) == ["Ann", "Bo"]
    expect not bos.received_text().contains("disabled\":")
  })
}

test "stewards see the addresses of two with one name, wherever they could be mixed up"
    with test_tabs {
  set_time_limit(2m)
  play(() => {
    ((sam, id), (bo, _)) = (sam_and_sheet(plain_steel()), invited("Bo"))
    ((one, _), (other, _)) = (invited_as("Alex", "alex"), invited_as("alex", "am"))
    for i, member in [copy one, copy other, copy bo] {
      order(member, id, blanks(1, 300, 200), "Part {i}")
    }

    told_apart: List<Text> = ["Alex alex@example.com", "alex am@example.com", "Bo"]
    desk = sam.open_tab("/sheets/{id}")
    expect desk.texts(css(members_column)) == told_apart
    for i, who in ["Alex (alex@example.com)", "alex (am@example.com)", "Bo"] {
      desk.click("Remove Part {i}")
      expect desk.is_visible("Remove {who}'s Part {i}?")
      desk.click("Keep it")
    }

    move(sam, id, [:locked, :cut])
    desk.visit("/sheets/{id}/cut-list")
    expect desk.texts(css("tbody td:nth-child(2)")) == told_apart
    desk.visit("/sheets/{id}")
    expect desk.texts(css(".pickups li > div")) == told_apart.map(it => "{it} 1 piece · $24.00")
    desk.click("Mark ready for alex (am@example.com)")
    expect sam.send(Server.sheets.one(id)).bundles.map(it => it.pickup.name).join(" ")
      == "waiting ready waiting"

    for member in [one, other, bo] {
      tab = member.open_tab("/sheets/{id}")
      expect tab.texts(css(members_column)) == ["Alex", "alex", "Bo"]
      expect not tab.received_text().contains("@example.com")
      tab.visit("/sheets/{id}/cut-list")
      expect not tab.received_text().contains("@example.com")
    }
  })
}

// ## Locking a sheet that has a disabled member's pieces

fn is_open(sam: TestClient, id: Str) -> Bool { sam.send(Server.sheets.one(id)).stage is :open }

test "locking asks first, and gives the share without their pieces" with test_tabs {
  play(() => {
    ((sam, id), (ann, ann_id), (bo, _)) =
      (sam_and_sheet(plain_steel()), invited("Ann"), invited("Bo"))
    order(ann, id, blanks(1, 500, 300))
    order(bo, id, blanks(1, 200, 100))
    sam.send(Server.people.set_disabled(ann_id, true))
    tab = sam.open_tab("/sheets/{id}")
    tab.click("Lock the layout")
    expect tab.is_visible("Lock it with pieces for 1 disabled member?")
    expect tab.has_text(css("dialog"), "Disabled: Ann. Without their pieces, 4% of this sheet is")
    tab.click("Leave it open")
    expect is_open(sam, id)

    if each(true, false) {
      tab.click("Lock the layout")
      tab.click("Lock it anyway")
    } else {
      sam.send(Server.people.set_disabled(ann_id, false))
      expect becomes_true(5s, () => not tab.is_visible("Disabled"))
      tab.click("Lock the layout")
    }

    expect tab.is_visible("Locked") and tab.is_visible("34% claimed")
  })
}

test "a yes doesn't cover a member who was disabled after the question" with test_tabs {
  play(() => {
    (sam, id) = sam_and_sheet(plain_steel())
    members = [invited_as("Alex", "alex"), invited_as("alex", "am"), invited("Bo")]
    for i, (member, _) in members { order(member, id, blanks(i + 1, 200, 100)) }
    sam.send(Server.people.set_disabled(members[1].1, true))
    tab = sam.open_tab("/sheets/{id}")
    tab.click("Lock the layout")
    expect tab.has_text(css("dialog"), "alex (am@example.com). Without their pieces, 16% of")

    sam.send(Server.people.set_disabled(members[2].1, true))
    wait(each(0s, 10s))
    tab.click("Lock it anyway")
    expect tab.has_text(css("body"), "has been disabled. Check that") and is_open(sam, id)
    tab.click("Lock the layout")
    expect tab.has_text(css("dialog"), "alex (am@example.com), Bo. Without their pieces, 4% of")
    tab.click("Lock it anyway")
    expect tab.is_visible("Locked")
  })
}

test "the server locks it only if the steward was told of each, and other steps don't depend on that" {
  play(() => {
    ((sam, id), (ann, ann_id), (_, cy_id)) =
      (sam_and_sheet(plain_steel()), invited("Ann"), invited("Cy"))
    order(ann, id, blanks(1, 500, 300))
    seen = Seen.of(sam.send(Server.sheets.one(id)).revision)
    for member_id in [copy ann_id, copy cy_id] {
      sam.send(Server.people.set_disabled(member_id, true))
    }

    for told_of in [List<Text>(), [cy_id].list()] {
      expect sam.send(Server.steward.set_stage(id, seen, :locked, told_of)) fails e
        and e.message.contains("has been disabled")
    }

    sam.send(Server.steward.set_stage(id, seen, :locked, [ann_id]))
    move(sam, id, [each(:open, :cut, :canceled)])
  })
}

test "a locked sheet shows stewards the same warning, and cutting doesn't ask" with test_tabs {
  play(() => {
    ((sam, id), (ann, ann_id), (bo, _)) =
      (sam_and_sheet(plain_steel()), invited("Ann"), invited("Bo"))
    order(ann, id, blanks(1, 500, 300))
    order(bo, id, blanks(1, 200, 100))
    move(sam, id, [:locked])
    (desk, warnings) = (sam.open_tab("/sheets/{id}"), css(".alert"))
    expect desk.count(warnings) == 0

    sam.send(Server.people.set_disabled(ann_id, true))
    expect becomes_true(5s, () => desk.count(warnings) == 1)
    expect desk.texts(warnings)[0]
      == "Disabled: Ann. Without their pieces, 4% of this sheet is claimed. "
        + "It needs 20% to be worth buying."
    expect bo.open_tab("/sheets/{id}").count(warnings) == 0

    desk.click("Mark as cut")
    expect not desk.has_text(css("dialog"), "Disabled")
    desk.click("Yes, it's cut")
    expect desk.is_visible("This sheet has been cut.") and desk.count(warnings) == 0
  })
}
