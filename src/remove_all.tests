// Removing all of one member's orders from a sheet.
import calls { Seen }
import tasks
import test_tabs { css }
import server/scenarios { TestClient, becomes_true, checkpoint, set_disk_fault, wait }
import ../share/geometry { rect }
import ../share/placing { blanks }
import ../share/refusals
import ./account { joined }
import ./fixtures {
  last_mail, places_on, mail_count, move, newest_order, order, orders_on, plain_steel,
  sam_and_sheet, wait_for,
}
import ./main { play }
import ./my_pieces
import ./orders
import ./page_fixtures { reason_field }
import ./people { invited }
import ./sheets
import ./steward

with scenarios

test "a steward clears a sheet that one member has used up, who gets one mail" {
  set_time_limit(2m)
  play(() => {
    ((sam, id), (ann, ann_id), bo) = (sam_and_sheet(plain_steel()), invited("ann"), joined("bo"))
    for _ in 0..10 { order(ann, id, blanks(50, 1, 1)) }
    expect order(bo, id, blanks(1, 200, 100)) fails e and e.message == refusals.too_many_pieces

    since = checkpoint()
    sam.send(Server.steward.remove_all_orders(id, ann_id, "Test pieces"))
    anns = ann.send(Server.my_pieces.list())
    expect anns.size == 10
    expect anns.all(it => it.progress is :removed and it.reason == "Test pieces" and it.cost == 0)
    wait(1m)
    expect mail_count(since, "ann") == 1 and mail_count(since, "bo") == 0
    expect last_mail(since, "ann").starts_with("Your orders on one sheet of Steel won't be cut.")

    order(bo, id, blanks(1, 200, 100))
    expect places_on(bo, id) == [rect(0, 0, 200, 100)]
  })
}

// What has become of each of their orders, oldest first.
fn fates(member: TestClient) -> List<Text> {
  member.send(Server.my_pieces.list()).reversed().map(it => it.reason else it.progress.name)
}

test "only a steward does it, on an open sheet and with a reason, and it touches nothing else" {
  play(() => {
    ((sam, id), (ann, ann_id), bo) = (sam_and_sheet(plain_steel()), invited("ann"), joined("bo"))
    order(ann, id, blanks(1, 500, 300))
    order(bo, id, blanks(1, 200, 100))
    order(ann, id, blanks(1, 100, 100))
    second = sam.send(Server.steward.open_sheet(plain_steel()))
    order(ann, second, blanks(1, 100, 100))

    (removing, since) = (Server.steward.remove_all_orders(id, ann_id, "Left"), checkpoint())
    expect bo.send(removing) fails e and e.kind is :forbidden
    blank = `{"sheet_id":"` + id + `","member_id":"` + ann_id + `","reason":" "}`
    expect sam.post("/_calls/steward/remove_all_orders", blank).body.contains("Give a reason")
    move(sam, id, [:locked])
    expect sam.send(removing) fails e and e.message.contains("is locked for cutting")
    move(sam, id, [:open])
    expect places_on(bo, id).size == 3 and fates(ann) == ["ordered", "ordered", "ordered"]

    sam.send(removing)
    expect places_on(bo, id) == [rect(505, 0, 200, 100)]
    expect bo.send(Server.sheets.one(id)).claimed == 4
    expect places_on(bo, second) == [rect(0, 0, 100, 100)]
    expect fates(ann) == ["Left", "Left", "ordered"] and fates(bo) == ["ordered"]

    expect sam.send(removing) fails e and e.message == "They have no orders on this sheet."
    wait(1m)
    expect mail_count(since, "ann") == 1
  })
}

test "an order that was removed earlier keeps its reason, and the next lock has a new number" {
  play(() => {
    ((sam, id), (ann, ann_id)) = (sam_and_sheet(plain_steel()), invited("ann"))
    order(sam, id, blanks(1, 500, 300))
    for _ in 0..2 { order(ann, id, blanks(2, 9, 9)) }
    sam.send(Server.steward.remove_order(id, newest_order(sam, id), "Ordered twice"))
    move(sam, id, [:locked, :open])
    wait(1m)

    since = checkpoint()
    sam.send(Server.steward.remove_all_orders(id, ann_id, "Too small"))
    expect fates(ann) == ["Too small", "Ordered twice"]
    move(sam, id, [:locked])
    expect sam.send(Server.sheets.one(id)).layout == 2
    wait(1m)
    expect last_mail(since, "ann").starts_with("Your order for Steel won't be cut.")
  })
}

test "it takes the orders that are there when it arrives, while their owner is ordering more" {
  lag = each(0..4)
  play(() => {
    ((sam, id), (ann, ann_id)) = (sam_and_sheet(plain_steel()), invited("ann"))
    order(ann, id, blanks(2, 9, 9))
    placing = Server.orders.place(id, Seen.of(plain_steel().offer()), blanks(2, 9, 9), "Tag", "")
    set_disk_fault(:slow(500ms))
    _ = tasks.map_index(4, i => {
      if i < 3 {
        wait(100ms * (2 * i + 1))
        ann.send(placing)
      } else {
        wait(200ms * lag)
        sam.send(Server.steward.remove_all_orders(id, ann_id, "Spam"))
      }
    })

    expect fates(ann) == List.filled_by(4, i => Text(if i <= lag { "Spam" } else { "ordered" }))
    expect places_on(sam, id).size == 2 * (3 - lag)
  })
}

// ## On the page

test "removing all of them is a choice that gives their number, and isn't the default"
    with test_tabs {
  play(() => {
    ((sam, id), ann, bo) = (sam_and_sheet(plain_steel()), joined("ann"), joined("bo"))
    for i in 0..3 { order(ann, id, blanks(2, 9, 9), "Tag {i}") }
    order(bo, id, blanks(2, 9, 9), "Lid")
    order(ann, sam.send(Server.steward.open_sheet(plain_steel())), blanks(1, 9, 9))
    tab = sam.open_tab("/sheets/{id}")
    tab.click("Remove Lid")
    expect tab.count(css("dialog [type=checkbox]")) == 0
    tab.click("Keep it")

    // A tick is forgotten once the question is closed.
    all_three = "Remove all 3 of their orders on this sheet"
    tab.click("Remove Tag 1")
    tab.click(all_three)
    if each(true, false) { tab.click("Keep them") } else { tab.reload() }
    tab.click("Remove Tag 1")
    expect not tab.is_checked(all_three)
    tab.type(reason_field, "Just this")
    tab.click("Remove it")
    expect fates(ann) == ["ordered", "Just this", "ordered", "ordered"]

    tab.click("Remove Tag 2")
    tab.click("Remove all 2 of their orders on this sheet")
    order(ann, id, blanks(2, 9, 9))
    expect becomes_true(15s, () => tab.is_visible(all_three))
    tab.type(reason_field, " ")
    tab.click("Remove them all")
    expect tab.is_visible("Give a reason, in up to 200 characters.")
    tab.type(reason_field, "Tests")
    tab.click("Remove them all")
    expect fates(ann) == ["Tests", "Just this", "Tests", "ordered", "Tests"]
    expect tab.count(css(".piece")) == 2 and tab.count(css("dialog")) == 0
    expect ann.open_tab("/my-pieces").texts(css("td .aside"))
      == ["Tests", "Tests", "Just this", "Tests"]
  })
}

test "while the box is ticked, the steward is told that waiting orders may take the room"
    with test_tabs {
  play(() => {
    ((sam, id), (ann, _)) = (sam_and_sheet(plain_steel()), invited("Ann"))
    for label in ["Lid", "Base"] { order(ann, id, blanks(1, 400, 400), label) }
    expect wait_for(ann, id, blanks(1, 500, 300)) is none
    tab = sam.open_tab("/sheets/{id}")
    tab.click("Remove Lid")
    warning = "Any orders that they have waiting stay, and may take the room."
    for is_ticked in [false, true, false] {
      expect tab.is_visible(warning) == is_ticked
      tab.click("Remove all 2 of their orders on this sheet")
    }

    tab.type(reason_field, "Wrong size")
    tab.click("Remove them all")
    expect orders_on(sam, id) == ["Ann 0 0 $60.00"]
    expect fates(ann) == ["Wrong size", "Wrong size", "ordered"]
  })
}
