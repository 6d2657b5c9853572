// A member's own list.
import test_tabs { css }
import server/scenarios
import ../share/placing { blanks }
import ./account { joined }
import ./fixtures { hand_over, move, newest_order, order, ordering, sam_and_sheet, steel, wait_for }
import ./main { play }
import ./steward

with scenarios, test_tabs

test "a member sees each of their own orders, how far it has got, and the totals" {
  play(() => {
    ((sam, first), ann) = (sam_and_sheet(), joined("ann"))
    tab = ann.open_tab("/my-pieces")
    expect tab.has_text(css("main"), "You haven't ordered anything yet.")

    // Sam's own order makes each sheet worth buying, and mustn't show in Ann's list.
    var ids: List<Text> = [first]
    for _ in 0..5 { ids.push(sam.send(Server.steward.open_sheet(steel()))) }
    for i, id in ids {
      sam.send(ordering(id, blanks(1, 600, 500)))
      ann.send(ordering(id, blanks(i + 1, 100, 100), "Part {i}"))
    }

    for id in ids[1..5] { move(sam, id, [:locked]) }
    for id in ids[2..5] { move(sam, id, [:cut]) }
    hand_over(sam, ids[2], "sam", :ready)
    hand_over(sam, ids[3], "ann", :ready)
    hand_over(sam, ids[4], "ann", :collected)
    move(sam, ids[5], [:canceled])

    tab.reload()
    expect tab.texts(css("tbody tr")).map(row => row.replace(" Mild steel, 2 mm 100 × 100 mm", ""))
      == [
        "Part 5 6 $0.00 Sheet canceled Wait for room",
        "Part 4 5 $20.00 Collected",
        "Part 3 4 $16.00 Ready to collect",
        "Part 2 3 $12.00 Cut, not ready yet",
        "Part 1 2 $8.00 Waiting to be cut",
        "Part 0 1 $4.00 Ordered Withdraw",
      ]
    expect tab.texts(css(".stats dd"))
      == ["4 pieces", "$16.00", "5 pieces", "$20.00", "1 piece", "$4.00"]

    tab.click("Withdraw Part 0")
    tab.click("Withdraw it")
    expect tab.count(css("tbody tr")) == 5
  })
}

test "a removed order stays in its owner's list, with the reason, and costs nothing" {
  play(() => {
    ((sam, id), ann) = (sam_and_sheet(), joined("ann"))
    ann.send(ordering(id, blanks(2, 100, 50), "Lid"))
    sam.send(Server.steward.remove_order(id, newest_order(ann, id), "Ordered twice"))
    expect ann.open_tab("/my-pieces").texts(css("tbody tr"))
      == ["Lid Mild steel, 2 mm 100 × 50 mm 2 $0.00 Removed by a steward Ordered twice"]
  })
}

test "Withdraw says what's lost by an order that's waiting, and by one that has a place" {
  play(() => {
    ((_, id), cy) = (sam_and_sheet(), joined("cy"))
    order(cy, id, blanks(1, 1000, 400), "Top")
    _ = wait_for(cy, id, blanks(1, 300, 200), "Lid")
    (tab, before) = (cy.open_tab("/my-pieces"), cy.send(Server.my_pieces.list()))
    for (label, warning) in [
      ("Lid", "It loses its turn. If it has just been given a place, it comes off that sheet."),
      ("Top", "Someone else may then take its place on the sheet."),
    ] {
      tab.click("Withdraw {label}")
      expect tab.is_visible(warning)
      tab.click("Keep it")
      expect not tab.is_visible(warning) and cy.send(Server.my_pieces.list()) == before
    }
  })
}
