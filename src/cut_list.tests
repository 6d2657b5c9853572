// What the steward cuts from.
import calls { Seen }
import test_tabs { css }
import server/scenarios
import ../share/placing { blanks }
import ../share/stages { Stage }
import ./account { joined }
import ./fixtures { move, order, ordering, plain_steel, sam_and_sheet, steel }
import ./main { play }
import ./orders
import ./page_fixtures { is_drawn }

with scenarios, test_tabs

test "the cut list goes row by row, whatever order the pieces were ordered in" {
  set_time_limit(2m)
  play(() => {
    ((sam, id), ann, bo) = (sam_and_sheet(), joined("ann"), joined("bo"))
    ann.send(ordering(id, blanks(2, 700, 240), "Doors"))
    bo.send(ordering(id, blanks(1, 80.5, 290, may_turn: true), "Rail"))
    bo.send(ordering(id, blanks(1, 290, 245), "Sign"))
    tab = sam.open_tab("/sheets/{id}/cut-list")
    expect tab.is_visible("Don't cut from this list. This sheet is open for orders.")
    expect not tab.is_visible("Download DXF")

    move(sam, id, [:locked])
    tab.visit("/sheets/{id}")
    tab.click("Cut list")
    expect tab.texts(css("tbody tr:has(td)")) == [
      "1.1 ann Doors 700 × 240 mm 0 mm 0 mm",
      "1.2 bo Rail 290 × 80.5 mm Turned 705 mm 0 mm",
      "2.1 ann Doors 700 × 240 mm 0 mm 245 mm",
      "2.2 bo Sign 290 × 245 mm 705 mm 245 mm",
    ]
    expect tab.texts(css(".piece .name")) == ["1.1", "1.2", "2.1", "2.2"]
    expect is_drawn(tab, "piece:last-child", 705, 245, 290, 245)
  })
}

test "a link in a member's note doesn't push the sizes off the printed list" {
  set_time_limit(2m)
  play(() => {
    ((sam, id), ann) = (sam_and_sheet(), joined("ann"))
    note = "Drawing: https://example.com/files/{"a1b2c3".repeat(20)}"
    ann.send(Server.orders.place(id, Seen.of(steel().offer()), blanks(1, 600, 500), "Door", note))
    move(sam, id, [:locked])
    tab = sam.open_tab("/sheets/{id}/cut-list")
    tab.resize(720, 1000)  // This is about the width of a printed page.
    tab.set_printing(true)
    expect not tab.overflows_horizontally(css("html"))
  })
}

test "the DXF has each piece's outline, measured from the bottom left" {
  set_time_limit(2m)
  play(() => {
    (sam, id) = sam_and_sheet()
    sam.send(ordering(id, blanks(2, 400.5, 400)))
    move(sam, id, [:locked])
    tab = sam.open_tab("/sheets/{id}/cut-list")
    tab.click("Download DXF")

    // A DXF is pairs of lines: a code, and its value. 10 and 20 are a point's x and y.
    file = copy tab.downloads()[0]
    text = file.text()
    pairs = text.lines().chunks(2).map(pair => (Text(pair[0]), Text(pair[1])))
    expect pairs.filter(pair => pair.0 == "10").map(pair => copy pair.1).join(" ")
      == "0.0 400.5 400.5 0.0 405.5 806.0 806.0 405.5"
    expect pairs.filter(pair => pair.0 == "20").map(pair => copy pair.1).join(" ")
      == "100.0 100.0 500.0 500.0 100.0 100.0 500.0 500.0"
    expect text.ends_with("0\nEOF\n") and file.name == "Mild steel, 2 mm layout 1.dxf"
  })
}

test "a member reaches the cut list by keyboard, and it keeps others' names and notes private" {
  set_time_limit(2m)
  play(() => {
    ((sam, id), ann, bo) = (sam_and_sheet(plain_steel()), joined("ann"), joined("bo"))
    order(ann, id, blanks(1, 500, 300), "Rosebud", "Hush-hush")
    order(bo, id, blanks(1, 2, 2), "Shim", "Keep it safe")
    tab = bo.open_tab("/sheets/{id}")
    expect not tab.is_visible("Cut list")

    move(sam, id, [Stage.locked, :cut][..each(1..=2)])
    tab.reload()
    for _ in 0..20 {
      if not tab.is_focused("Cut list") { tab.press("tab") }
    }

    tab.press("enter")
    expect tab.texts(css("tbody tr:has(td)"))
      == ["1.1 ann 500 × 300 mm 0 mm 0 mm", "1.2 bo Shim Keep it safe 2 × 2 mm 505 mm 0 mm"]
    for secret in ["Rosebud", "Hush-hush"] { expect not tab.received_text().contains(secret) }
  })
}

test "the orders give a size as it was ordered, the cut list as it lies, and a square isn't turned" {
  set_time_limit(2m)
  play(() => {
    ((sam, id), ann, bo) = (sam_and_sheet(), joined("ann"), joined("bo"))
    order(ann, id, blanks(1, 100, 600, may_turn: true))
    order(bo, id, blanks(1, 100, 100, may_turn: true))
    tab = sam.open_tab("/sheets/{id}")
    expect tab.texts(css("tbody td:nth-child(3)")) == ["100 × 600 mm Turned", "100 × 100 mm"]
    for tip in ["ann: Plate, 600 × 100 mm, turned", "bo: Plate, 100 × 100 mm"] {
      expect tab.count(css(".piece[data-tip='{tip}']")) == 1
    }

    tab.visit("/sheets/{id}/cut-list")
    expect tab.texts(css("tbody td:nth-child(4)")) == ["600 × 100 mm Turned", "100 × 100 mm"]
  })
}
