// Running a sheet through the page.
import test_tabs { css }
import server/scenarios { becomes_true }
import ../share/placing { blanks }
import ../share/terms { Terms }
import ./account { joined }
import ./fixtures { ordering, sam_and_sheet, steel, terms_of }
import ./main { play }
import ./page_fixtures { metal_field, price_field, reason_field }
import ./people { invited }
import ./sheets

with scenarios, test_tabs

test "a steward opens a sheet, after mending a mistake" {
  play(() => {
    (sam, _) = invited("sam", :steward)
    tab = sam.open_tab("/")
    tab.click("Open a sheet")
    tab.type(metal_field, "Mild steel, 2 mm")
    tab.type("Width (mm)", "1000")
    tab.type("Height (mm)", "500")
    tab.type("Cutting gap (mm)", "5")
    tab.type(price_field, "200")
    tab.type("Share needed (%)", "160")
    tab.click("Open for orders")
    expect tab.is_visible("Enter a whole number from 1 to 100.")

    tab.type("Share needed (%)", "60")
    tab.click("Open for orders")
    expect tab.texts(css("h1")) == ["Mild steel, 2 mm Open"]
    expect sam.send(Server.sheets.current()).map(sheet => copy sheet.terms) == [steel()]
  })
}

test "a steward can lower the price of a sheet with orders, but not raise it" {
  play(() => {
    (sam, id) = sam_and_sheet()
    joined("ann").send(ordering(id, blanks(1, 100, 100)))
    tab = sam.open_tab("/sheets/{id}")
    tab.click("Edit")
    tab.type(price_field, "250")
    tab.click("Save")
    expect tab.has_text(css("form"), "its price can only go down.")

    tab.type(price_field, "150")
    tab.type("Note to members (optional)", "Cutting on Friday")
    tab.click("Save")
    tab.click("Lower it")
    expect tab.has_text(css("hgroup"), "$150.00 for the whole sheet")
    expect tab.is_visible("Cutting on Friday")
  })
}

test "a steward can still save if the first order comes while they're changing the size" {
  play(() => {
    ((sam, id), ann) = (sam_and_sheet(), joined("ann"))
    tab = sam.open_tab("/sheets/{id}/edit")
    tab.type("Width (mm)", "500")
    tab.type("Note to members (optional)", "Cutting on Friday")
    ann.send(ordering(id, blanks(1, 100, 100)))
    expect becomes_true(15s, () => tab.has_text(css("form"), "Members have ordered"))
    expect tab.value("Width (mm)") == "1000.0"

    tab.click("Save")
    expect terms_of(sam, id) == Terms { ..steel(), note: "Cutting on Friday" }
  })
}

test "whichever field a first order fixes, what was typed there, its price and its fee are taken back" {
  label = each(metal_field, "Width (mm)", "Height (mm)", "Cutting gap (mm)", "")
  typed = each("40", "")
  play(() => {
    ((sam, id), ann) = (sam_and_sheet(), joined("ann"))
    tab = sam.open_tab("/sheets/{id}/edit")
    if label != "" { tab.type(label, typed) }
    tab.type(price_field, "100")
    tab.type("Cutting fee for each piece (USD)", "1")
    tab.type("Share needed (%)", "70")
    ann.send(ordering(id, blanks(1, 100, 100)))
    expect becomes_true(15s, () => tab.has_text(css("form"), "Members have ordered"))
    tab.click("Save")
    if label == "" { tab.click("Lower it") }

    // A lower price can't be undone, so one that was meant for another sheet mustn't be saved.
    kept = if label == "" { Terms { ..steel(), price: 100, fee: 1 } } else { steel() }
    expect terms_of(sam, id) == Terms { ..kept, target: 70 }
  })
}

test "a steward locks a sheet once it's worth buying, and cuts it" {
  play(() => {
    (sam, id) = sam_and_sheet()
    tab = sam.open_tab("/sheets/{id}")
    expect tab.is_disabled("Lock the layout")
    joined("ann").send(ordering(id, blanks(1, 600, 500)))
    tab.reload()
    expect tab.is_visible("60% claimed") and tab.is_visible("Worth buying")

    tab.click("Lock the layout")
    expect tab.is_visible("Locked") and tab.count(css(".space")) == 0
    expect not tab.is_visible("Remove Plate")
    tab.click("Mark as cut")
    tab.click("Not yet")
    expect tab.is_visible("Locked")
    tab.click("Mark as cut")
    tab.click("Yes, it's cut")
    expect tab.is_visible("Cut") and not tab.is_visible("Cancel sheet")
  })
}

test "a steward is stopped once from locking a layout that changed while they looked" {
  play(() => {
    ((sam, id), ann) = (sam_and_sheet(), joined("ann"))
    ann.send(ordering(id, blanks(1, 600, 500)))
    tab = sam.open_tab("/sheets/{id}")
    ann.send(ordering(id, blanks(1, 50, 50)))
    expect becomes_true(15s, () => tab.count(css(".piece")) == 2)
    tab.click("Lock the layout")
    expect tab.has_text(css("body"), "has changed since") and tab.is_visible("Open")

    tab.click("Lock the layout")
    tab.click("Reopen")
    tab.click("Cancel sheet")
    tab.click("Yes, cancel it")
    expect tab.is_visible("Canceled")
  })
}

test "a member is offered none of the steward's buttons" {
  play(() => {
    (_, id) = sam_and_sheet()
    tab = joined("ann").open_tab("/")
    expect not tab.is_visible("Open a sheet") and not tab.is_visible("People")
    tab.visit("/sheets/{id}")
    for button in ["Edit", "Lock the layout", "Cancel sheet"] { expect not tab.is_visible(button) }
    tab.visit("/sheets/{id}/edit")
    expect tab.is_visible("Only a steward can edit a sheet.")
    tab.visit("/new-sheet")
    expect tab.is_visible("Only a steward can open a sheet.")
  })
}

test "a steward removes an order, and has to say why" {
  play(() => {
    (sam, id) = sam_and_sheet()
    joined("ann").send(ordering(id, blanks(1, 100, 100), "Lid"))
    tab = sam.open_tab("/sheets/{id}")
    tab.click("Remove Lid")
    tab.type(reason_field, " ")
    tab.click("Remove it")
    expect tab.is_visible("Give a reason, in up to 200 characters.")
    tab.type(reason_field, "Ordered twice")
    tab.click("Remove it")
    expect tab.count(css(".piece")) == 0 and tab.count(css("dialog")) == 0
  })
}
