// What a sheet's screen shows, against figures that were worked out by hand.
import test_tabs { css }
import server/scenarios { becomes_true }
import ../share/geometry { rect }
import ../share/placing { Wanted, blanks }
import ./account { joined }
import ./fixtures { move, ordering, sam_and_sheet }
import ./main { play }
import ./page_fixtures { is_drawn }

with scenarios, test_tabs

test "an empty sheet shows its terms, and one space" {
  play(() => {
    (_, id) = sam_and_sheet()
    tab = joined("ann").open_tab("/sheets/{id}")
    expect tab.texts(css("h1")) == ["Mild steel, 2 mm Open"]
    expect tab.is_visible("1000 × 500 mm · 5 mm cutting gap · $200.00 for the whole sheet")
    expect tab.is_visible("0% claimed") and tab.is_visible("60% more to reach 60%")
    expect tab.texts(css(".spaces .size")) == ["1000 × 500 mm"]
    expect is_drawn(tab, "space", 0, 0, 1000, 500)

    tab.visit("/sheets/nothing")
    expect tab.is_visible("There's no such sheet.")
  })
}

test "the drawing has each piece and space in its place, and follows other people's orders" {
  play(() => {
    ((_, id), ann, bo) = (sam_and_sheet(), joined("ann"), joined("bo"))
    ann.send(ordering(id, blanks(1, 400, 200), "Lid"))
    tab = ann.open_tab("/sheets/{id}")
    bo.send(ordering(id, blanks(1, 110, 300, may_turn: true), "Secret"))
    expect becomes_true(15s, () => tab.count(css(".piece")) == 2)

    expect is_drawn(tab, "piece.mine", 0, 0, 400, 200)
    expect is_drawn(tab, "piece:not(.mine)", 405, 0, 300, 110)
    expect tab.texts(css(".piece .name")) == ["Lid", "bo"]
    expect tab.texts(css(".piece .size")) == ["400 × 200", "300 × 110"]
    expect tab.attribute(css(".piece:not(.mine)"), "data-tip") == "bo: 300 × 110 mm, turned"
    expect tab.attribute(css(".row-line"), "y1") == "202.5"

    expect tab.texts(css(".spaces .size")) == ["1000 × 295 mm", "290 × 200 mm", "300 × 85 mm"]
    expect tab.texts(css(".space .name")) == tab.texts(css(".spaces .letter"))
    expect is_drawn(tab, "space", 710, 0, 290, 200) and is_drawn(tab, "space", 405, 115, 300, 85)
    expect tab.is_visible("22.6% claimed") and tab.is_visible("37.4% more to reach 60%")
    expect (tab.attribute(css(".claim-meter .fill"), "style") else "").contains("22.6%")
    expect (tab.attribute(css(".claim-meter .target"), "style") else "").contains("60%")
  })
}

test "the orders are listed with their costs, and a member withdraws only their own" {
  play(() => {
    ((_, id), ann, bo) = (sam_and_sheet(), joined("ann"), joined("bo"))
    tab = ann.open_tab("/sheets/{id}")
    expect tab.is_visible("Nobody has ordered from this sheet.")
    ann.send(ordering(id, blanks(2, 300, 200), "Lid"))
    bo.send(ordering(id, blanks(1, 33.3, 300, may_turn: true), "Secret"))
    tab.reload()
    expect tab.texts(css(".orders tbody tr"))
      == ["ann Lid 300 × 200 mm 2 $48.00 Withdraw", "bo Private 33.3 × 300 mm Turned 1 $3.99"]
    expect tab.is_visible("They cover $51.99 of the sheet's $200.00.")

    tab.click("Withdraw Lid")
    tab.click("Keep it")
    expect tab.count(css(".piece")) == 3
    tab.click("Withdraw Lid")
    tab.click("Withdraw it")
    expect tab.count(css(".piece")) == 1 and is_drawn(tab, "piece", 610, 0, 300, 33.3)
  })
}

test "a canceled sheet shows that its orders cost nothing" {
  play(() => {
    ((sam, id), ann) = (sam_and_sheet(), joined("ann"))
    ann.send(ordering(id, blanks(1, 600, 500), "Door"))
    move(sam, id, [:canceled])
    expect ann.open_tab("/sheets/{id}").texts(css(".orders tbody tr"))
      == ["ann Door 600 × 500 mm 1 $0.00"]
  })
}

test "a tiny piece is outlined, and drawn over its neighbors, on every drawing" {
  play(() => {
    ((sam, id), ann) = (sam_and_sheet(), joined("ann"))
    sam.send(ordering(id, Wanted { ..blanks(1, 2, 2), within: rect(499, 0, 2, 2) }))
    sam.send(ordering(id, blanks(2, 494, 500)))
    tab = ann.open_tab("/")
    for address in ["/", "/sheets/{id}", "/sheets/{id}/cut-list"] {
      tab.visit(address)
      expect is_drawn(tab, "piece:last-of-type", 499, 0, 2, 2) and tab.count(css(".tiny")) == 1
    }
  })
}

test "an order says how many of its pieces are turned, if only some are" {
  play(() => {
    ((_, id), ann) = (sam_and_sheet(), joined("ann"))
    ann.send(ordering(id, blanks(12, 400, 90, may_turn: true)))
    expect ann.open_tab("/sheets/{id}").texts(css(".orders tbody tr"))
      == ["ann Plate 400 × 90 mm 10 turned 12 $172.80 Withdraw"]
  })
}
