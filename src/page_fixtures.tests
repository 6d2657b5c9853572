// What the tests of the page share. fixtures.tests has the sheets and the calls to the server.
import test_tabs { BrowserTab, css }
import ../share/geometry { Rect }
import ../share/measures { Mm }

// ## Labels

// In the order form.
pub const turn_box = "It may be turned to fit"
pub const limit_field = "The most you'll pay in all (USD)"
pub const join_button = "Join the waiting list"

// In a steward's forms.
pub const metal_field = "Metal and thickness"
pub const price_field = "Price (USD)"
pub const fee_field = "Cutting fee for each piece (USD)"
pub const reason_field = "Reason, which they'll see"

// ## Steps

// Types a part called "Bracket" in the order form.
pub fn fill_in(tab: BrowserTab, width: Str, height: Str) {
  tab.type("Width (mm)", width)
  tab.type("Height (mm)", height)
  tab.type("What it's for", "Bracket")
}

// Reloads, or else goes to My pieces and presses Back.
pub fn come_back(tab: BrowserTab, is_reload: Bool) {
  if is_reload { return tab.reload() }
  tab.click("My pieces")
  tab.back()
}

// ## The drawing

// Whether the drawing has just one shape of that class there.
pub fn is_drawn(tab: BrowserTab, class: Str, x: Mm, y: Mm, width: Mm, height: Mm) -> Bool {
  box = "[x='{x}'][y='{y}'][width='{width}'][height='{height}']"
  tab.count(css(".{class} > rect{box}")) == 1
}

pub fn is_previewed(tab: BrowserTab, places: [Rect]) -> Bool {
  tab.count(css(".ghost-piece")) == places.size
    and places.all(it => is_drawn(tab, "ghost-piece", it.left, it.top, it.width(), it.height()))
}
