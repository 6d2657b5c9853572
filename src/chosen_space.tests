// Ordering into a chosen space, where the page's preview and the server have to agree.
import test_tabs { css }
import server/scenarios { TestClient, becomes_true }
import ../share/geometry { rect }
import ../share/measures { Mm }
import ../share/placing { Wanted, blanks }
import ./account { joined }
import ./fixtures { places_on, ordering, sheet_with }
import ./main { play }
import ./orders
import ./page_fixtures { fill_in, is_previewed, turn_box }
import ./sheets

with scenarios, test_tabs

// Space A is the end of the first row, which has a full row under it.
fn sheet_of_two_rows() -> (TestClient, Text) {
  sheet_with([blanks(1, 400, 300), blanks(1, 100, 100), blanks(1, 1000, 195)])
}

test "new rows start at the left edge of a chosen space" {
  play(() => {
    (sam, id) = sheet_with([blanks(1, 200, 100)])
    tab = joined("ann").open_tab("/sheets/{id}")
    fill_in(tab, "700", "120")
    tab.type("How many", "3")
    expect is_previewed(tab, [
      rect(205, 0, 700, 120), rect(0, 125, 700, 120), rect(0, 250, 700, 120),
    ])

    tab.click("Space A, 795 × 500 mm")
    places = [rect(205, 0, 700, 120), rect(205, 125, 700, 120), rect(205, 250, 700, 120)]
    expect tab.texts(css(".verdict")) == ["There's room. It costs $100.80."]
    expect is_previewed(tab, places)
    tab.click("Place order")
    expect places_on(sam, id)[1..] == places
  })
}

test "if not all fit in a chosen space, the page and the server say how many would" {
  play(() => {
    ((sam, id), ann) = (sheet_with([blanks(1, 200, 100)]), joined("ann"))
    tab = ann.open_tab("/sheets/{id}")
    tab.click("Space A, 795 × 500 mm")
    fill_in(tab, "700", "120")
    tab.type("How many", "5")
    refusal = "There's room for only 4 of those 5 in that space."
    expect tab.texts(css(".verdict")) == [refusal] and tab.is_disabled("Place order")

    wanted = Wanted { ..blanks(5, 700, 120), within: rect(205, 0, 795, 500) }
    expect ann.send(ordering(id, wanted)) fails e and e.message.starts_with(refusal)
    expect places_on(sam, id).size == 1
  })
}

test "pieces that fit a chosen space only on their sides wait for permission" {
  play(() => {
    (sam, id) = sheet_with([blanks(1, 200, 100)])
    tab = joined("ann").open_tab("/sheets/{id}")
    tab.click("Space A, 795 × 500 mm")
    fill_in(tab, "120", "700")
    tab.type("How many", "2")
    expect tab.texts(css(".verdict"))
      == ["There's no room for that size in that space. There would be if you allowed turning."]

    tab.click(turn_box)
    places = [rect(205, 0, 700, 120), rect(205, 125, 700, 120)]
    expect is_previewed(tab, places)
    tab.click("Place order")
    expect places_on(sam, id)[1..] == places
  })
}

test "pieces that may turn use the strip that's left of a chosen space" {
  play(() => {
    (sam, id) = sheet_with([blanks(1, 1000, 100)])
    tab = joined("ann").open_tab("/sheets/{id}")
    tab.click("Space A, 1000 × 395 mm")
    fill_in(tab, "135", "255")
    tab.click(turn_box)
    tab.type("How many", "11")
    expect tab.texts(css(".verdict")) == ["There's room for only 10 of those 11 in that space."]

    tab.type("How many", "8")
    upright = List.filled_by(7, i => rect(Mm(140 * i), 105, 135, 255))
    places = upright + [rect(0, 365, 255, 135)]
    expect is_previewed(tab, places)
    tab.click("Place order")
    expect places_on(sam, id)[1..] == places
  })
}

test "a chosen space inside a row is filled to the last tenth" {
  play(() => {
    (sam, id) = sheet_of_two_rows()
    tab = joined("ann").open_tab("/sheets/{id}")
    tab.click("Space A, 490 × 300 mm")
    fill_in(tab, "400", "147.6")
    tab.type("How many", "2")
    expect tab.texts(css(".verdict")) == ["There's room for only 1 of those 2 in that space."]

    tab.type("Height (mm)", "147.5")
    places = [rect(510, 0, 400, 147.5), rect(510, 152.5, 400, 147.5)]
    expect is_previewed(tab, places)
    tab.click("Place order")
    expect places_on(sam, id)[3..] == places
  })
}

test "a chosen space still counts after its neighbor is withdrawn" {
  play(() => {
    (sam, id) = sheet_of_two_rows()
    tab = joined("ann").open_tab("/sheets/{id}")
    tab.click("Space A, 490 × 300 mm")
    sam.send(Server.orders.withdraw(sam.send(Server.sheets.one(id)).orders[1].id))
    expect becomes_true(15s, () => tab.texts(css(".spaces .size")) == ["595 × 300 mm"])

    fill_in(tab, "400", "140")
    expect is_previewed(tab, [rect(510, 0, 400, 140)])
    tab.click("Place order")
    expect places_on(sam, id)[2..] == [rect(510, 0, 400, 140)]
  })
}

test "a chosen space that has just been filled is refused" {
  play(() => {
    (sam, id) = sheet_of_two_rows()
    (ann, bo) = (joined("ann").open_tab("/sheets/{id}"), joined("bo").open_tab("/sheets/{id}"))
    for tab in [ann, bo] {
      tab.click("Space A, 490 × 300 mm")
      fill_in(tab, "400", "200")
    }

    bo.set_network(:late_request(2s))
    bo.click("Place order")
    ann.click("Place order")
    expect becomes_true(10s, () => bo.has_text(css(".order-form"), "so nothing was ordered"))
    expect bo.has_text(css(".order-form"), "There's no room for that size in that space.")
    expect places_on(sam, id)[3..] == [rect(510, 0, 400, 200)] and bo.count(css(".piece.mine")) == 0
  })
}

test "a piece in a chosen space starts a row rather than hang out of one" {
  play(() => {
    (sam, id) = sheet_with([blanks(1, 200, 300)])
    tab = joined("ann").open_tab("/sheets/{id}")
    tab.click("Space A, 795 × 500 mm")
    fill_in(tab, "700", "190")
    tab.type("How many", "2")
    places = [rect(205, 0, 700, 190), rect(205, 305, 700, 190)]
    expect is_previewed(tab, places)
    tab.click("Place order")
    expect places_on(sam, id)[1..] == places
  })
}
