// Joining a waiting list through the page, and seeing the order in My pieces.
import test_tabs { css }
import server/scenarios { becomes_true, wait }
import ../share/placing { blanks }
import ./fixtures {
  move, order, orders_on, plain_steel, sam_and_full_sheet, sam_and_sheet, still_waiting, wait_for,
  withdraw,
}
import ./main { play }
import ./my_pieces
import ./page_fixtures { fill_in, join_button, limit_field }
import ./people { invited }
import ./steward

with scenarios, test_tabs

test "an order with no room is offered the list, and nobody else is sent it" {
  play(() => {
    ((_, id, ann), (bo, _)) = (sam_and_full_sheet(), invited("Bo"))
    (anns, tab) = (ann.open_tab("/sheets/{id}"), bo.open_tab("/sheets/{id}"))
    fill_in(tab, "300", "90")
    expect not tab.is_visible(join_button)
    tab.type("Height (mm)", "200")
    expect tab.value(limit_field) == "24.00" and tab.is_disabled("Place order")
    tab.press_in("What it's for", "enter")
    expect still_waiting(bo).is_empty()

    tab.click(join_button)
    expect tab.is_visible("Bracket is on the waiting list.") and tab.is_visible("80% claimed")
    expect tab.value("Width (mm)") == "" and tab.value("What it's for") == ""
    tab.click("My pieces")
    expect tab.texts(css("tbody tr"))
      == ["Bracket Steel 300 × 200 mm 1 $0.00 Waiting for room Your limit is $24.00 Withdraw"]
    expect tab.texts(css(".stats dd")).all(it => it == "0 pieces" or it == "$0.00")

    anns.click("My pieces")
    expect not anns.received_text().contains("Bracket")
    withdraw(ann)
    expect becomes_true(5s, () => tab.is_visible("Ordered"))
    expect tab.texts(css("tbody tr")) == ["Bracket Steel 300 × 200 mm 1 $24.00 Ordered Withdraw"]
  })
}

test "the limit follows the cost until it's changed, and starts afresh for the next order" {
  play(() => {
    (sam, id, _) = sam_and_full_sheet()
    tab = sam.open_tab("/sheets/{id}")
    fill_in(tab, "300", "200")
    tab.type("How many", "2")
    expect tab.value(limit_field) == "48.00"
    tab.type(limit_field, "")
    tab.click(join_button)
    expect tab.is_focused(limit_field) and still_waiting(sam).is_empty()
    tab.type(limit_field, "-1")
    tab.click(join_button)
    expect tab.is_visible("Enter a price from 0 to 100,000.")
    tab.type(limit_field, "80")
    tab.type("How many", "3")
    tab.set_network(each(:ok, :lost_reply(1)))
    tab.click(join_button)
    wait(45s)
    expect sam.send(Server.my_pieces.list()).map(it => (it.quantity, it.limit)) == [(3, some(80))]
    fill_in(tab, "100", "100")
    expect tab.value(limit_field) == "4.00"
  })
}

test "it isn't offered for a chosen space, or for what the empty sheet couldn't hold" {
  play(() => {
    (sam, id, _) = sam_and_full_sheet()
    tab = sam.open_tab("/sheets/{id}")
    fill_in(tab, "1100", "100")
    expect tab.has_text(css(".wait-offer"), "so it can't wait.") and not tab.is_visible(join_button)
    tab.type("Width (mm)", "1000")
    expect tab.is_visible(join_button)
    tab.click("Space A, 1000 × 95 mm")
    expect tab.count(css(".wait-offer")) == 0
  })
}

test "from a sheet that isn't open, an order waits, or the page says where it went" {
  has_room = each(false, true)
  play(() => {
    ((sam, id), (bo, _)) = (sam_and_sheet(plain_steel()), invited("Bo"))
    order(sam, id, blanks(1, 500, 300))
    move(sam, id, [:locked])
    if each(false, true) { move(sam, id, [:cut]) }
    count = if has_room { 2 } else { 0 }
    others = List.filled_by(count, _ => sam.send(Server.steward.open_sheet(plain_steel())))
    tab = bo.open_tab("/sheets/{id}")
    tab.click("Wait for room")
    expect tab.is_focused("Width (mm)")
    fill_in(tab, "200", "100")
    expect tab.value(limit_field) == "8.00" and not tab.is_visible("Place order")
    tab.click(join_button)
    if not has_room {
      expect still_waiting(bo) == ["Bracket"] and tab.count(css(".placed")) == 0
      return
    }

    expect tab.texts(css(".placed"))[0]
      == "Bracket didn't have to wait. It's on a 1000 × 500 mm sheet of Steel, starting 0 mm from "
        + "the left and 0 mm from the top, for $8.00. See that sheet"
    expect tab.is_focused(css(".placed"))
    tab.click("See that sheet")
    expect tab.address() == "/sheets/{others[0]}" and orders_on(bo, others[0]) == ["Bo 0 0 $8.00"]
  })
}

test "what was typed for a sheet that's then locked can wait, but only if the member asks" {
  play(() => {
    ((sam, id, _), (bo, _)) = (sam_and_full_sheet(), invited("Bo"))
    tab = bo.open_tab("/sheets/{id}")
    fill_in(tab, "50", "50")
    move(sam, id, [:locked])
    expect becomes_true(5s, () => tab.is_visible("Wait for room"))
      and not tab.is_visible(join_button)
    wait(5s)
    expect not tab.screen().contains("may not have been saved")
    tab.click("Wait for room")
    tab.click(join_button)
    expect still_waiting(bo) == ["Bracket"]
  })
}

test "a canceled order is offered from My pieces, with every field filled in" {
  play(() => {
    ((sam, id), (ann, _)) = (sam_and_sheet(plain_steel()), invited("Ann"))
    order(ann, id, blanks(1, 10, 10), "Shim")
    order(ann, id, blanks(2, 100, 600.5, may_turn: true), "Rails", "Deburr them")
    move(sam, id, [:canceled])
    tab = ann.open_tab("/my-pieces")
    tab.click("Wait for room for Rails")
    expect tab.value(limit_field) == "48.04" and still_waiting(ann).is_empty()
    tab.click(join_button)
    [it] = sam.send(Server.steward.waiting_lists()).lists[0].orders else panic("there's one")
    expect (it.blank, it.quantity) == (blanks(2, 100, 600.5, may_turn: true).blank, 2)
    expect it.label == "Rails" and it.note == "Deburr them" and it.limit == 48.04
  })
}

test "a refusal for a limit is shown, and what was typed stays" {
  play(() => {
    (sam, id, _) = sam_and_full_sheet()
    for _ in 0..10 { _ = wait_for(sam, id, blanks(1, 200, 200)) }
    tab = sam.open_tab("/sheets/{id}")
    fill_in(tab, "200", "200")
    tab.click(join_button)
    expect tab.has_text(css(".order-form"), "You have 10 orders waiting")
    expect tab.value("What it's for") == "Bracket"
  })
}
