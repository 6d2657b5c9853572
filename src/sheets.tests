// The list of sheets.
import test_tabs { css }
import server/scenarios { anonymous }
import ../share/placing { blanks }
import ./account { joined }
import ./fixtures { hand_over, move, ordering, sam_and_sheet, steel }
import ./main { play }
import ./page_fixtures { is_drawn, turn_box }
import ./steward

with scenarios

test "members see the sheets, newest first, and visitors don't" with test_tabs {
  play(() => {
    tab = joined("ann").open_tab("/")
    expect tab.has_text(css("main"), "No sheet is open for orders")

    (sam, _) = sam_and_sheet()
    _ = sam.send(Server.steward.open_sheet(Terms { ..steel(), metal: "Brass, 1 mm" }))
    tab.reload()
    expect tab.texts(css(".sheet-card h3")) == ["Brass, 1 mm", "Mild steel, 2 mm"]
    expect anonymous().send(Server.sheets.current()) fails e and e.kind is :signed_out
  })
}

test "a member finds which sheet has room for a part, and takes its size there" with test_tabs {
  play(() => {
    (sam, id) = sam_and_sheet()
    sam.send(ordering(id, blanks(1, 1000, 345)))
    _ = sam.send(Server.steward.open_sheet(Terms { ..steel(), metal: "Brass", price: 500 }))
    tab = joined("ann").open_tab("/")
    expect tab.texts(css(".outlook"))
      == ["Largest space: 1000 × 500 mm", "Largest space: 1000 × 150 mm"]
    expect tab.texts(css(".claim-meter strong")) == ["0% claimed", "69% claimed"]
    expect is_drawn(tab, "piece:not(.mine)", 0, 0, 1000, 345)

    tab.type("Width (mm)", "100")
    tab.type("Height (mm)", "200")
    expect tab.texts(css(".outlook")) == ["Your part fits, for $20.00", "No room for your part"]
    tab.click("It may be turned")
    expect tab.texts(css(".outlook"))[1] == "Your part fits, for $8.00"

    tab.click("Mild steel, 2 mm")
    expect tab.is_visible("There's room. It costs $8.00.")
    expect tab.is_checked(turn_box)
  })
}

test "a sheet stays on the first screen until it's all collected, or canceled" with test_tabs {
  play(() => {
    ((sam, id), ann) = (sam_and_sheet(), joined("ann"))
    ann.send(ordering(id, blanks(1, 600, 500)))
    sam.send(ordering(id, blanks(1, 100, 100)))
    move(sam, id, [:locked])
    tab = ann.open_tab("/")
    expect tab.texts(css(".in-shop .outlook")) == ["Waiting to be cut"]

    move(sam, id, [:cut])
    hand_over(sam, id, "ann", :ready)
    tab.reload()
    expect tab.texts(css(".outlook")) == ["Your pieces are ready to collect"]
    hand_over(sam, id, "ann", :collected)
    tab.reload()
    expect tab.texts(css(".outlook")) == ["1 of 2 members collected"]
    expect ann.send(Server.sheets.past()).is_empty()

    hand_over(sam, id, "sam", :collected)
    move(sam, sam.send(Server.steward.open_sheet(Terms { ..steel(), metal: "Tin" })), [:canceled])
    tab.reload()
    expect tab.count(css(".sheet-card")) == 0
    tab.click("Past sheets")
    expect tab.texts(css("tbody tr")) == [
      "Tin 1000 × 500 mm Mar 1, 2027 0% $200.00 Canceled",
      "Mild steel, 2 mm 1000 × 500 mm Mar 1, 2027 62% $200.00 Cut",
    ]
  })
}
