// What a sheet's screen shows, against figures that were worked out by hand.
import test_tabs { BrowserTab, css }
import server/scenarios { becomes_true }
import ../share/placing { blanks }
import ./account { joined }
import ./fixtures { ordering, sam_and_sheet }
import ./main { play }

with scenarios, test_tabs

// Whether the drawing has just one shape of that class there.
pub fn is_drawn(tab: BrowserTab, class: Str, x: Int, y: Int, width: Int, height: Int) -> Bool {
  box = "[x='{x}.0'][y='{y}.0'][width='{width}.0'][height='{height}.0']"
  tab.count(css(".{class} > rect{box}")) == 1
}

test "an empty sheet shows its terms, and one space" {
  play(() => {
    (_, id) = sam_and_sheet()
    tab = joined("ann").open_tab("/sheets/{id}")
    expect tab.texts(css("h1")) == ["Mild steel, 2 mm Open"]
    expect tab.is_visible("1000 × 500 mm · 5 mm cutting gap · $200.00 for the whole sheet")
    expect tab.is_visible("0% claimed") and tab.is_visible("60% more to reach 60%")
    expect tab.texts(css(".spaces .size")) == ["1000 × 500 mm"]
    expect is_drawn(tab, "space", 0, 0, 1000, 500)

    tab.visit("/sheets/nothing")
    expect tab.is_visible("There's no such sheet.")
  })
}

test "the drawing has each piece and space in its place, and follows other people's orders" {
  play(() => {
    ((_, id), ann, bo) = (sam_and_sheet(), joined("ann"), joined("bo"))
    ann.send(ordering(id, blanks(1, 400, 200), "Lid"))
    tab = ann.open_tab("/sheets/{id}")
    bo.send(ordering(id, blanks(1, 110, 300, may_turn: true), "Secret"))
    expect becomes_true(15s, () => tab.count(css(".piece")) == 2)

    expect is_drawn(tab, "piece.mine", 0, 0, 400, 200)
    expect is_drawn(tab, "piece:not(.mine)", 405, 0, 300, 110)
    expect tab.texts(css(".piece .name")) == ["Lid", "bo"]
    expect tab.texts(css(".piece .size")) == ["400 × 200", "300 × 110"]
    expect tab.attribute(css(".piece:not(.mine)"), "data-tip") == "bo: 300 × 110 mm, turned"
    expect tab.attribute(css(".row-line"), "y1") == "202.5"

    expect tab.texts(css(".spaces .size")) == ["1000 × 295 mm", "290 × 200 mm", "300 × 85 mm"]
    expect tab.texts(css(".space .name")) == tab.texts(css(".spaces .letter"))
    expect is_drawn(tab, "space", 710, 0, 290, 200) and is_drawn(tab, "space", 405, 115, 300, 85)
    expect tab.is_visible("22.6% claimed") and tab.is_visible("37.4% more to reach 60%")
  })
}
