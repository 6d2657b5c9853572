// Ordering with no space chosen, where the page's preview and the server have to agree.
import tasks
import test_tabs { BrowserTab, css }
import server/scenarios { TestClient }
import ../share/geometry { Rect, rect }
import ../share/measures { Mm }
import ../share/placing { Wanted, blanks }
import ./account { joined }
import ./fixtures { places_on, ordering, sheet_with }
import ./main { play }
import ./page_fixtures { fill_in, is_previewed, turn_box }
import ./sheets

with scenarios, test_tabs

// Returns Ann's tab, with that order typed in.
fn typing(sheet_id: Str, quantity: Str, width: Str, height: Str) -> BrowserTab {
  tab = joined("ann").open_tab("/sheets/{sheet_id}")
  fill_in(tab, width, height)
  tab.type("How many", quantity)
  tab
}

test "pieces that may turn use the strip that's left of the sheet" {
  play(() => {
    (sam, id) = sheet_with([blanks(1, 1000, 100)])
    tab = typing(id, "8", "135", "255")
    tab.click(turn_box)
    upright = List.filled_by(7, i => rect(Mm(140 * i), 105, 135, 255))
    places = upright + [rect(0, 365, 255, 135)]
    expect tab.texts(css(".verdict")) == ["There's room. It costs $110.16."]
    expect is_previewed(tab, places)
    tab.click("Place order")
    expect places_on(sam, id)[1..] == places
  })
}

test "pieces that may turn are accepted though no listed space takes them all" {
  play(() => {
    (sam, id) = sheet_with([blanks(1, 400, 100)])
    tab = typing(id, "3", "400", "250")
    tab.click(turn_box)
    places = [rect(405, 0, 250, 400), rect(660, 0, 250, 400), rect(0, 105, 400, 250)]
    expect tab.texts(css(".verdict")) == ["There's room. It costs $120.00."]
    expect is_previewed(tab, places)
    tab.click("Place order")
    expect places_on(sam, id)[1..] == places
  })
}

// Space A is all that's under this piece, and Space B is the end of its row. A tall piece would
// go beside it, and leave no room for a second row.
fn nearly_empty_sheet() -> (TestClient, Text) { sheet_with([blanks(1, 500, 40)]) }

fn two_in_space_a() -> List<Rect> { [rect(0, 45, 400, 300), rect(405, 45, 400, 300)] }

test "an order that falls short on the whole sheet goes to a listed space that takes it" {
  play(() => {
    (sam, id) = nearly_empty_sheet()
    tab = typing(id, "2", "400", "300")
    expect tab.texts(css(".spaces .size")) == ["1000 × 455 mm", "495 × 40 mm"]
    expect tab.texts(css(".verdict")) == ["There's room. It costs $96.00."]
    expect is_previewed(tab, two_in_space_a())
    tab.click("Place order")
    expect places_on(sam, id)[1..] == two_in_space_a()
  })
}

test "an order that fits on the whole sheet isn't moved to a listed space" {
  play(() => {
    (sam, id) = nearly_empty_sheet()
    tab = typing(id, "1", "400", "300")
    expect is_previewed(tab, [rect(505, 0, 400, 300)])

    tab.type("Height (mm)", "200")
    tab.type("How many", "2")
    places = [rect(505, 0, 400, 200), rect(0, 205, 400, 200)]
    expect is_previewed(tab, places)
    tab.click("Place order")
    expect places_on(sam, id)[1..] == places
  })
}

test "a refusal gives the most that any try fitted, and that many can be ordered" {
  play(() => {
    (sam, id) = nearly_empty_sheet()
    tab = typing(id, "3", "400", "300")
    refusal = "There's room for only 2 of those 3 on this sheet."
    expect tab.texts(css(".verdict")) == ["{refusal} They'd all fit if you allowed turning."]
    expect tab.is_disabled("Place order")
    expect sam.send(ordering(id, blanks(3, 400, 300))) fails e and e.message.starts_with(refusal)
    expect places_on(sam, id).size == 1

    sam.send(ordering(id, blanks(2, 400, 300)))
    expect places_on(sam, id)[1..] == two_in_space_a()
  })
}

test "the hint about turning counts the listed spaces too" {
  play(() => {
    (sam, id) = nearly_empty_sheet()
    tab = typing(id, "2", "300", "480")
    refusal = "There's room for only 1 of those 2 on this sheet."
    expect tab.texts(css(".verdict")) == ["{refusal} They'd all fit if you allowed turning."]
    expect sam.send(ordering(id, blanks(2, 300, 480))) fails e and e.message.starts_with(refusal)

    tab.click(turn_box)
    places = [rect(0, 45, 480, 300), rect(485, 45, 480, 300)]
    expect tab.texts(css(".verdict")) == ["There's room. It costs $115.20."]
    expect is_previewed(tab, places)
    tab.click("Place order")
    expect places_on(sam, id)[1..] == places
  })
}

test "of two members whose orders need the same listed space at once, one gets it" {
  play(() => {
    (sam, id) = nearly_empty_sheet()
    members = [joined("ann"), joined("bo")]
    replies = simulate(
      only: [],
      () => tasks.map_index(2, i => members[i].post_call(ordering(id, blanks(2, 400, 300)))),
    )
    expect replies.count(reply => reply.status() == 200) == 1
    expect replies.count(reply => reply.contains("no room for that size on this sheet.")) == 1
    expect places_on(sam, id)[1..] == two_in_space_a()
    expect sam.send(Server.sheets.one(id)).orders.size == 2
  })
}

test "an order for a chosen space isn't tried in the others" {
  play(() => {
    (sam, id) = nearly_empty_sheet()
    tab = typing(id, "2", "400", "300")
    tab.click("Space B, 495 × 40 mm")
    refusal = "There's no room for that size in that space."
    expect tab.texts(css(".verdict")) == [refusal]

    wanted = Wanted { ..blanks(2, 400, 300), within: rect(505, 0, 495, 40) }
    expect sam.send(ordering(id, wanted)) fails e and e.message.starts_with(refusal)
    expect places_on(sam, id).size == 1
  })
}
