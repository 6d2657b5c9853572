// Asking before a price or a fee goes down.
import test_tabs { css }
import server/scenarios { becomes_true, wait }
import ../share/placing { blanks }
import ../share/terms { Terms }
import ./account { joined }
import ./fixtures { change_terms, costs_for, order, plain_steel, sam_and_sheet, terms_of, too_dear }
import ./main { play }
import ./page_fixtures { fee_field, price_field }

with scenarios, test_tabs

const question = "Lower the price from $200.00 to $20.00?"

test "a steward is asked before the price of a sheet with orders goes down" {
  play(() => {
    ((sam, id), ann) = (sam_and_sheet(plain_steel()), joined("ann"))
    order(ann, id, blanks(1, 500, 300))
    tab = sam.open_tab("/sheets/{id}/edit")
    tab.type(price_field, "20")
    tab.type("Note to members (optional)", "On sale")
    tab.click("Save")
    expect tab.is_visible(question)
    expect tab.is_visible("It can't be raised again while this sheet has orders.")
    if each(true, false) { tab.click("Go back") } else { tab.press("escape") }
    expect costs_for(ann) == [60] and terms_of(ann, id) == plain_steel()
    expect tab.value(price_field) == "20" and tab.value("Note to members (optional)") == "On sale"

    tab.click("Save")
    tab.click("Lower it")
    expect costs_for(ann) == [6] and tab.is_visible("On sale")

    // The form doesn't take what it saved for unsaved typing, or for someone else's change.
    tab.click("Edit")
    tab.type("Share needed (%)", "10")
    tab.click("Save")
    expect terms_of(ann, id) == Terms { ..plain_steel(), price: 20, target: 10, note: "On sale" }
  })
}

test "a sheet with no orders doesn't ask" {
  play(() => {
    (sam, id) = sam_and_sheet(plain_steel())
    tab = sam.open_tab("/sheets/{id}/edit")
    tab.type(price_field, "20")
    tab.click("Save")
    expect terms_of(sam, id).price == 20 and tab.address() == "/sheets/{id}"
  })
}

test "a save that's overtaken by the first order is stopped once, and then asks" {
  play(() => {
    ((sam, id), ann) = (sam_and_sheet(plain_steel()), joined("ann"))
    tab = sam.open_tab("/sheets/{id}/edit")
    tab.type(price_field, "20")
    tab.set_network(:offline)
    tab.click("Save")
    order(ann, id, blanks(1, 500, 300))
    tab.set_network(:ok)
    expect becomes_true(30s, () => tab.has_text(css("form"), "has just had its first order"))
    expect costs_for(ann) == [60]

    expect becomes_true(30s, () => tab.has_text(css("form"), "Members have ordered"))
    wait(1s)
    tab.click("Save")
    expect tab.is_visible(question)
  })
}

test "a yes about one price doesn't undo another steward's change" {
  play(() => {
    ((sam, id), ann) = (sam_and_sheet(plain_steel()), joined("ann"))
    order(ann, id, blanks(1, 500, 300))
    tab = sam.open_tab("/sheets/{id}/edit")
    tab.type(price_field, "20")
    tab.click("Save")
    change_terms(sam, id, price: 150)
    wait(each(0s, 5s))
    tab.click("Lower it")
    expect terms_of(sam, id).price == 150
  })
}

test "a lower fee asks too, and one question covers both" {
  play(() => {
    ((sam, id), ann) = (sam_and_sheet(plain_steel(fee: 2)), joined("ann"))
    order(ann, id, blanks(4, 100, 100))
    tab = sam.open_tab("/sheets/{id}/edit")
    tab.type(fee_field, "1.50")
    tab.click("Save")
    expect tab.is_visible("Lower the cutting fee from $2.00 to $1.50?")
    expect tab.is_visible("It can't simply be put back while this sheet has orders.")
    tab.click("Go back")
    expect costs_for(ann) == [24] and tab.value(fee_field) == "1.50"
    tab.click("Save")
    tab.click("Lower it")
    expect costs_for(ann) == [22]

    tab.click("Edit")
    tab.type(price_field, "150")
    tab.type(fee_field, "1.00")
    tab.click("Save")
    expect tab.is_visible(
      "Lower the price from $200.00 to $150.00, and the cutting fee from $1.50 to $1.00?"
    )
    tab.click("Lower both")
    expect costs_for(ann) == [16] and tab.address() == "/sheets/{id}"
  })
}

test "a lower fee doesn't ask on a sheet with no orders, unless the first overtakes the save" {
  is_overtaken = each(false, true)
  play(() => {
    ((sam, id), ann) = (sam_and_sheet(plain_steel(fee: 2)), joined("ann"))
    tab = sam.open_tab("/sheets/{id}/edit")
    tab.type(fee_field, "1.50")
    if is_overtaken { tab.set_network(:offline) }
    tab.click("Save")
    if not is_overtaken {
      expect terms_of(sam, id).fee == 1.5 and tab.address() == "/sheets/{id}"
      return
    }

    order(ann, id, blanks(4, 100, 100))
    tab.set_network(:ok)
    expect becomes_true(30s, () => tab.has_text(css("form"), "has just had its first order"))
    expect becomes_true(30s, () => tab.has_text(css("form"), "Members have ordered"))
    wait(1s)
    tab.click("Save")
    expect tab.is_visible("Lower the cutting fee from $2.00 to $1.50?") and costs_for(ann) == [24]
  })
}

test "a lower price with a higher fee asks about the price, and saves both or neither" {
  play(() => {
    ((sam, id), ann) = (sam_and_sheet(plain_steel(fee: 2)), joined("ann"))
    order(ann, id, blanks(4, 100, 100))
    tab = sam.open_tab("/sheets/{id}/edit")
    tab.type(price_field, "100")
    tab.type(fee_field, "4.01")
    tab.click("Save")
    expect tab.is_visible("Lower the price from $200.00 to $100.00?")
    tab.click("Lower it")
    expect tab.is_visible(too_dear) and terms_of(sam, id) == plain_steel(fee: 2)

    tab.type(fee_field, "4.00")
    tab.click("Save")
    expect tab.is_visible("Lower the price from $200.00 to $100.00?")
    tab.click("Lower it")
    expect terms_of(sam, id) == Terms { ..plain_steel(fee: 4), price: 100 }
    expect costs_for(ann) == [24]
  })
}
