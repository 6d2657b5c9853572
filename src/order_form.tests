// Ordering through the page.
import test_tabs { css }
import server/scenarios { becomes_true, wait }
import ../share/geometry { Plate, rect }
import ../share/placing { blanks }
import ../share/terms { Terms }
import ./account { joined }
import ./fixtures { places_on, move, ordering, sam_and_sheet, steel }
import ./main { play }
import ./page_fixtures { fill_in, is_drawn, turn_box }
import ./steward

with scenarios, test_tabs

test "a member sees where their pieces would go and what they cost, and then orders them" {
  play(() => {
    (sam, id) = sam_and_sheet()
    tab = joined("ann").open_tab("/sheets/{id}")
    fill_in(tab, "300", "150")
    tab.type("How many", "2")
    expect tab.is_visible("There's room. It costs $36.00.")
    expect is_drawn(tab, "ghost-piece", 305, 0, 300, 150) and places_on(sam, id).is_empty()

    tab.click("Place order")
    expect places_on(sam, id) == [rect(0, 0, 300, 150), rect(305, 0, 300, 150)]
    expect tab.is_visible("Bracket is on the sheet.") and tab.is_visible("18% claimed")
    expect tab.count(css(".ghost-piece")) == 0
    expect tab.value("Width (mm)") == "" and tab.value("How many") == "1"
  })
}

test "a piece that fits only on its side waits for permission to be turned" {
  play(() => {
    (sam, id) = sam_and_sheet()
    tab = joined("ann").open_tab("/sheets/{id}")
    fill_in(tab, "100", "600.5")
    expect tab.texts(css(".verdict"))
      == ["There's no room for that size on this sheet. There would be if you allowed turning."]
    expect tab.is_disabled("Place order")

    tab.click(turn_box)
    tab.click("Place order")
    expect places_on(sam, id) == [rect(0, 0, 600.5, 100)]
  })
}

test "a mistake is explained, and what was typed stays" {
  play(() => {
    (sam, id) = sam_and_sheet()
    tab = joined("ann").open_tab("/sheets/{id}")
    fill_in(tab, "0", "50")
    tab.click("Place order")
    expect tab.is_visible("Enter a length from 1 to 10,000 mm.")
    expect tab.value("Height (mm)") == "50" and places_on(sam, id).is_empty()
  })
}

test "a space can be chosen in the list or on the drawing" {
  play(() => {
    (sam, id) = sam_and_sheet()
    sam.send(ordering(id, blanks(1, 700, 200)))
    tab = joined("ann").open_tab("/sheets/{id}")
    fill_in(tab, "100", "100")
    tab.click("Space A, 1000 × 295 mm")
    expect is_drawn(tab, "ghost-piece", 0, 205, 100, 100)
    tab.click("Anywhere")
    expect is_drawn(tab, "ghost-piece", 705, 0, 100, 100)

    tab.click(css(".space rect[y='205.0']"))
    tab.click("Place order")
    expect places_on(sam, id)[1] == rect(0, 205, 100, 100)
  })
}

test "of two members who choose the same space, the second is told, and can go elsewhere" {
  play(() => {
    (sam, id) = sam_and_sheet()
    sam.send(ordering(id, blanks(1, 700, 200)))
    (ann, bo) = (joined("ann").open_tab("/sheets/{id}"), joined("bo").open_tab("/sheets/{id}"))
    for tab in [ann, bo] {
      tab.click("Space B, 295 × 200 mm")
      fill_in(tab, "200", "150")
    }

    // Bo presses first, on a slow connection, and Ann's order overtakes his.
    bo.set_network(:late_request(2s))
    bo.click("Place order")
    ann.click("Place order")
    expect becomes_true(10s, () => bo.has_text(css(".order-form"), "so nothing was ordered"))
    expect is_drawn(ann, "piece.mine", 705, 0, 200, 150) and bo.count(css(".piece.mine")) == 0

    bo.click("Anywhere")
    bo.click("Place order")
    expect places_on(sam, id)[1..] == [rect(705, 0, 200, 150), rect(0, 205, 200, 150)]
  })
}

test "an order is placed once, whatever the network does" {
  play(() => {
    (sam, id) = sam_and_sheet()
    tab = joined("ann").open_tab("/sheets/{id}")
    fill_in(tab, "100", "100")
    tab.set_network(each(:lost_request(1), :lost_reply(1), :repeat(5s)))
    tab.click("Place order")
    wait(45s)
    expect places_on(sam, id).size == 1 and tab.value("Width (mm)") == ""
  })
}

test "an order that arrives after the lock is refused, and the member is told" {
  play(() => {
    (sam, id) = sam_and_sheet()
    sam.send(ordering(id, blanks(1, 600, 500)))
    tab = joined("ann").open_tab("/sheets/{id}")
    fill_in(tab, "100", "100")
    tab.set_network(:late_request(2s))
    tab.click("Place order")
    move(sam, id, [:locked])
    expect becomes_true(
      10s,
      () => tab.has_text(css("body"), "This sheet is locked for cutting, so"),
    )
    expect places_on(sam, id).size == 1 and not tab.is_visible("Place order")
  })
}

test "the page prices all of the largest and dearest sheet" {
  play(() => {
    (sam, _) = sam_and_sheet()
    plate = Plate { width: 10_000, height: 10_000, gap: 0 }
    id = sam.send(Server.steward.open_sheet(Terms { ..steel(), plate, price: 99_999.99 }))
    tab = sam.open_tab("/sheets/{id}")
    fill_in(tab, "9999.9", "10000")
    expect tab.is_visible("There's room. It costs $99,998.99.")
    tab.click("Place order")
    expect tab.is_visible("99.9% claimed")
      and tab.is_visible("Only slivers are left on this sheet.")
  })
}

test "the page says when an order would be more pieces than a sheet holds" {
  set_time_limit(2m)
  play(() => {
    (sam, id) = sam_and_sheet()
    for _ in 0..10 { sam.send(ordering(id, blanks(49, 10, 10))) }
    tab = sam.open_tab("/sheets/{id}")
    fill_in(tab, "10", "10")
    tab.type("How many", "10")
    expect tab.is_enabled("Place order")
    tab.type("How many", "11")
    expect tab.is_visible("A sheet holds up to 500 pieces, and this would be more.")
  })
}
