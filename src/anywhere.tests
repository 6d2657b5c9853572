// Ordering with no space chosen, where the page's preview and the server have to agree.
import test_tabs { BrowserTab, css }
import server/scenarios
import ../share/geometry { rect }
import ../share/measures { Mm }
import ../share/placing { blanks }
import ./account { joined }
import ./fixtures { layout, sheet_with }
import ./main { play }
import ./order_form { fill_in, is_previewed }

with scenarios, test_tabs

// Returns Ann's tab, with that order typed in.
fn typing(sheet_id: Str, quantity: Str, width: Str, height: Str) -> BrowserTab {
  tab = joined("ann").open_tab("/sheets/{sheet_id}")
  fill_in(tab, width, height)
  tab.type("How many", quantity)
  tab
}

test "pieces that may turn use the strip that's left of the sheet" {
  play(() => {
    (sam, id) = sheet_with([blanks(1, 1000, 100)])
    tab = typing(id, "8", "135", "255")
    tab.click("It may be turned to fit")
    upright = List.filled_by(7, i => rect(Mm(140 * i), 105, 135, 255))
    places = upright + [rect(0, 365, 255, 135)]
    expect tab.texts(css(".verdict")) == ["There's room. It costs $110.16."]
    expect is_previewed(tab, places)
    tab.click("Place order")
    expect layout(sam, id)[1..] == places
  })
}

test "pieces that may turn are accepted though no listed space takes them all" {
  play(() => {
    (sam, id) = sheet_with([blanks(1, 400, 100)])
    tab = typing(id, "3", "400", "250")
    tab.click("It may be turned to fit")
    places = [rect(405, 0, 250, 400), rect(660, 0, 250, 400), rect(0, 105, 400, 250)]
    expect tab.texts(css(".verdict")) == ["There's room. It costs $120.00."]
    expect is_previewed(tab, places)
    tab.click("Place order")
    expect layout(sam, id)[1..] == places
  })
}
