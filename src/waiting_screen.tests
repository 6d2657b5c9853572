// The stewards' Waiting screen, and the forms that open and edit a sheet.
import test_tabs { css }
import server/scenarios { becomes_true, checkpoint, wait }
import ../share/placing { blanks }
import ../share/terms { Terms }
import ./fixtures {
  change_terms, mail_count, move, order, orders_on, plain_steel, sam_and_full_sheet, sam_and_sheet,
  still_waiting, wait_for, withdraw,
}
import ./main { play }
import ./my_pieces
import ./page_fixtures { join_button, limit_field, metal_field, price_field, reason_field }
import ./people { invited, invited_as }
import ./sheets
import ./steward

with scenarios, test_tabs

const summaries = ".waiting-list hgroup p"

test "a new sheet takes the orders whose limits allow it, and a lower price takes more" {
  play(() => {
    ((sam, id, _), (bo, _), (cy, _)) = (sam_and_full_sheet(), invited("Bo"), invited("Cy"))
    _ = wait_for(bo, id, blanks(1, 300, 200), "Lid", "Deburr it")
    _ = wait_for(cy, id, blanks(1, 300, 200), "Door", limit: 30)
    tab = sam.open_tab("/")
    tab.click("Waiting")
    expect tab.texts(css(summaries)) == ["2 orders, for 24% of the newest sheet (1000 × 500 mm)."]
    expect tab.texts(css("th:nth-child(6)")) == ["In line"]
    expect tab.texts(css("tbody tr")) == [
      "Bo Lid Deburr it 300 × 200 mm 1 $24.00 1 Remove",
      "Cy Door 300 × 200 mm 1 $30.00 2 Remove",
    ]

    brass = sam.send(Server.steward.open_sheet(Terms { ..plain_steel(), metal: "Brass" }))
    expect orders_on(sam, brass).is_empty()
    tab.click("Open another like it")
    tab.type(metal_field, "Brass")
    expect tab.is_visible("No orders are waiting for this metal.")
    tab.type(metal_field, " steel ")
    tab.type(price_field, "250")
    expect tab.is_visible("2 orders are waiting for this metal.")
    expect tab.has_text(css("form"), "placing one fixes this sheet's metal, size and gap.")
    tab.click("Open for orders")
    new = tab.address().cut_last('/').1 else panic("it has an id")
    expect orders_on(sam, new) == ["Cy 0 0 $30.00"] and still_waiting(bo) == ["Lid"]

    tab.click("Edit")
    expect tab.is_visible("1 order is waiting for this metal.")
    tab.type(price_field, "200")
    tab.click("Save")
    tab.click("Lower it")
    expect orders_on(sam, new) == ["Cy 0 0 $24.00", "Bo 305 0 $24.00"]
    tab.click("Waiting")
    expect tab.is_visible("No orders are waiting.")
  })
}

test "a list follows a member's being disabled, a removal, and withdrawals early and late" {
  set_time_limit(2m)
  play(() => {
    ((sam, id, ann), (bo, bo_id)) = (sam_and_full_sheet(), invited("Bo"))
    (cy, di, ed) = (invited("Cy").0, invited("Di").0, invited("Ed").0)
    for i, member in [bo, copy cy, copy di, copy ed] {
      _ = wait_for(member, id, blanks(1, 300, 200), "Part {i}")
    }

    (desk, eds, since) = (sam.open_tab("/waiting"), ed.open_tab("/my-pieces"), checkpoint())
    sam.send(Server.people.set_disabled(bo_id, true))
    desk.click("Remove Part 1")
    desk.type(reason_field, "Asked me to")
    desk.click("Remove it")
    dis = di.open_tab("/my-pieces")
    dis.click("Withdraw Part 2")
    dis.click("Withdraw it")
    wait(1m)
    expect cy.open_tab("/my-pieces").texts(css("tbody tr"))
      == ["Part 1 Steel 300 × 200 mm 1 $0.00 Removed by a steward Asked me to"]
    expect mail_count(since, "cy") == 1 and mail_count(since, "di") == 0
    expect desk.texts(css("tbody td:first-child")) == ["Bo Disabled", "Ed"]
    expect desk.texts(css(summaries))
      == ["2 orders, for 12% of the newest sheet (1000 × 500 mm), without disabled members'."]

    eds.set_network(:offline)
    withdraw(ann)
    sam.send(Server.people.set_disabled(bo_id, false))
    expect orders_on(sam, id) == ["Ed 0 0 $24.00"]
    desk.visit("/sheets/{id}/edit")
    desk.type("Note to members (optional)", "Cutting on Friday")
    desk.click("Save")
    expect orders_on(sam, id) == ["Ed 0 0 $24.00", "Bo 305 0 $24.00"]

    expect eds.is_visible("Waiting for room")
    eds.click("Withdraw Part 3")
    eds.click("Withdraw it")
    eds.set_network(:ok)
    expect becomes_true(30s, () => orders_on(sam, id) == ["Bo 305 0 $24.00"])
  })
}

test "a canceled order joins with no typing, and goes on another sheet like it" {
  set_time_limit(2m)
  play(() => {
    ((sam, id), (ann, _)) = (sam_and_sheet(plain_steel()), invited("Ann"))
    order(ann, id, blanks(1, 500, 300), "Guard", "Deburr it")
    move(sam, id, [:canceled])
    desk = sam.open_tab("/waiting")
    expect desk.is_visible("No orders are waiting.")
    tab = ann.open_tab("/my-pieces")
    tab.click("Wait for room for Guard")
    expect tab.value(limit_field) == "60.00"
    tab.click(join_button)

    expect becomes_true(5s, () => desk.is_visible("Open another like it"))
    desk.click("Open another like it")
    desk.click("Open for orders")
    [new] = ann.send(Server.sheets.current()) else panic("one is open")
    expect new.terms == plain_steel() and orders_on(ann, new.id) == ["Ann 0 0 $60.00"]
    expect new.orders[0].label == "Guard" and new.orders[0].note == "Deburr it"
    expect ann.send(Server.my_pieces.list()).map(it => "{it.label} {it.progress.name} {it.cost}")
      == ["Guard ordered 60.00", "Guard canceled 0.00"]
  })
}

test "stewards can tell namesakes apart, and a member gets no Waiting screen" {
  play(() => {
    ((sam, id, ann), turned) = (sam_and_full_sheet(), blanks(2, 300, 200, may_turn: true))
    for login in ["alex", "am"] { _ = wait_for(invited_as("Alex", login).0, id, turned, login) }
    desk = sam.open_tab("/waiting")
    expect desk.texts(css("tbody tr"))[1]
      == "Alex am@example.com am 300 × 200 mm May be turned 2 $48.00 2 Remove"
    desk.click("Remove alex")
    expect desk.is_visible("Remove Alex (alex@example.com)'s alex?")

    tab = ann.open_tab("/")
    expect not tab.is_visible("Waiting")
    for address in ["/waiting", "/sheets/{id}/another"] {
      tab.visit(address)
      expect tab.count(css("form, table")) == 0 and not tab.received_text().contains("Alex")
    }
  })
}

test "a list outlasts its metal's last sheet, and its orders are removed singly, with a reason" {
  set_time_limit(2m)
  play(() => {
    ((sam, id), (bo, _)) = (sam_and_sheet(Terms { ..plain_steel(), metal: "Zinc" }), invited("Bo"))
    _ = wait_for(bo, id, blanks(1, 300, 200), "Lid", limit: 1)
    _ = wait_for(bo, id, blanks(1, 100, 100), "Tab", limit: 1)
    change_terms(sam, id, metal: "Tin")
    desk = sam.open_tab("/waiting")
    expect desk.texts(css(summaries)) == ["2 orders. No sheet is of this metal any more."]
    expect not desk.is_visible("Open another like it")

    desk.click("Remove Tab")
    expect desk.is_visible("Remove Bo's Tab?") and not desk.screen().contains("Remove all")
    desk.type(reason_field, "   ")
    desk.click("Remove it")
    expect desk.is_visible("Give a reason, in up to 200 characters.")
    desk.click("Keep it")
    expect not desk.is_visible("Remove Bo's Tab?") and still_waiting(bo) == ["Lid", "Tab"]

    desk.click("Remove Tab")
    desk.type(reason_field, "No zinc")
    desk.click("Remove it")
    expect desk.texts(css(summaries)) == ["1 order. No sheet is of this metal any more."]
    expect still_waiting(bo) == ["Lid"] and not desk.is_visible("Remove Bo's Tab?")
  })
}
