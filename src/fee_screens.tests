// Setting the cutting fee, and seeing it on each screen.
import test_tabs { css }
import server/scenarios { becomes_true, checkpoint, wait }
import ../share/placing { blanks }
import ./fixtures {
  change_terms, costs_for, last_mail, move, order, orders_on, plain_steel, sam_and_sheet,
  still_waiting, terms_of, too_dear,
}
import ./main { play }
import ./page_fixtures { fee_field, fill_in, join_button, limit_field, metal_field, price_field }
import ./people { invited }
import ./sheets

with scenarios, test_tabs

test "every screen gives the same cost, with the fee once for each piece" {
  set_time_limit(2m)
  play(() => {
    ((sam, id), (ann, _), (bo, _)) =
      (sam_and_sheet(plain_steel(fee: 0.5)), invited("Ann"), invited("Bo"))
    tab = ann.open_tab("/")
    expect tab.is_visible("1000 × 500 mm · $200.00, plus $0.50 a piece for cutting")
    tab.type("Width (mm)", "100")
    tab.type("Height (mm)", "100")
    expect tab.is_visible("Your part fits, for $4.50")
    tab.click("Steel")
    expect tab.has_text(css("body"), "$200.00 for the whole sheet, plus $0.50 a piece for cutting")
    fill_in(tab, "100", "100")
    tab.type("How many", "4")
    expect tab.is_visible("There's room. It costs $18.00, of which $2.00 is for cutting.")
    tab.click("Place order")

    order(bo, id, blanks(1, 500, 200))
    expect becomes_true(5s, () => tab.is_visible("28% claimed"))
    expect tab.is_visible("They cover $56.00 of the sheet's $200.00, plus $2.50 for cutting.")
    expect tab.texts(css("tbody td:nth-child(5)")) == ["$18.00", "$40.50"]
    tab.click("My pieces")
    expect tab.texts(css("tbody td:nth-child(5)")) == ["$18.00"]
    expect tab.texts(css(".stats dd"))[4..] == ["4 pieces", "$18.00"]

    move(sam, id, [:locked, :cut])
    expect sam.open_tab("/sheets/{id}").texts(css(".pickups small"))
      == ["4 pieces · $18.00", "1 piece · $40.50"]
    tab.visit("/sheets/{id}")
    expect tab.has_text(css(".own-pickup"), "4 pieces · $18.00")
  })
}

test "a new sheet's fee starts at nothing, and may be up to $100" {
  play(() => {
    (sam, _) = invited("sam", :steward)
    tab = sam.open_tab("/new-sheet")
    expect tab.value(fee_field) == "0.00"
    for (label, text) in [
      (metal_field, "Steel"),
      ("Width (mm)", "1000"),
      ("Height (mm)", "500"),
      ("Cutting gap (mm)", "5"),
      (price_field, "200"),
      ("Share needed (%)", "20"),
      (fee_field, "100"),
    ] {
      tab.type(label, text)
    }

    tab.click("Open for orders")
    expect sam.send(Server.sheets.current()).map(it => copy it.terms) == [plain_steel(fee: 100)]
  })
}

test "a bad fee is refused, and an order from before a new one is stopped once" {
  set_time_limit(2m)
  play(() => {
    ((sam, id), (bo, _)) = (sam_and_sheet(plain_steel()), invited("Bo"))
    tab = bo.open_tab("/")
    expect tab.is_visible("1000 × 500 mm · $200.00")
    tab.click("Steel")
    fill_in(tab, "300", "200")
    expect not tab.screen().contains("for cutting") and not tab.screen().contains("fee")
    tab.set_network(:offline)

    desk = sam.open_tab("/sheets/{id}/edit")
    for bad in ["-0.01", "0.005", "100.01"] {
      desk.type(fee_field, bad)
      desk.click("Save")
      expect desk.is_focused(fee_field) and desk.attribute(fee_field, "aria-invalid") == "true"
      expect sam.send(Server.sheets.one(id)).revision == 1
    }

    desk.type(fee_field, "2.00")
    desk.click("Save")
    expect tab.is_visible("There's room. It costs $24.00.")
    tab.click("Place order")
    tab.set_network(:ok)
    expect becomes_true(30s, () => tab.has_text(css(".order-form"), "has changed"))
    expect becomes_true(30s, () => tab.has_text(css(".verdict"), "It costs $26.00"))
    expect costs_for(bo).is_empty()
    wait(1s)
    tab.click("Place order")
    expect costs_for(bo) == [26]
  })
}

test "once there's an order, the form takes a lower fee, and says why not a higher one" {
  play(() => {
    (sam, id) = sam_and_sheet(plain_steel(fee: 1))
    order(sam, id, blanks(2, 300, 200))
    tab = sam.open_tab("/sheets/{id}/edit")
    expect tab.has_text(css("form"), "which can't go up if any would then cost more.")
    tab.type(fee_field, "1.01")
    tab.click("Save")
    expect tab.is_visible(too_dear) and costs_for(sam) == [50]
    tab.type(fee_field, "0.25")
    tab.click("Save")
    tab.click("Lower it")
    expect tab.is_visible("They cover $48.00 of the sheet's $200.00, plus $0.50 for cutting.")
  })
}

test "a limit starts with the fee in it, and another sheet like it has the same fee" {
  play(() => {
    ((sam, id), (ann, _), (bo, _)) =
      (sam_and_sheet(plain_steel(fee: 0.5)), invited("Ann"), invited("Bo"))
    order(ann, id, blanks(1, 1000, 400))
    (tab, since) = (bo.open_tab("/sheets/{id}"), checkpoint())
    fill_in(tab, "300", "200")
    expect tab.value(limit_field) == "24.50"
    tab.click(join_button)
    tab.click("My pieces")
    expect tab.texts(css("tbody td:nth-child(5)")) == ["$0.00"]

    desk = sam.open_tab("/waiting")
    expect desk.texts(css(":is(th, td):nth-child(6)")) == ["In line", "1"]
    desk.click("Open another like it")
    desk.click("Open for orders")
    new = desk.address().cut_last('/').1 else panic("it has an id")
    expect terms_of(sam, new).fee == 0.5
    expect orders_on(sam, new) == ["Bo 0 0 $24.50"]
    wait(1m)
    expect last_mail(since, "bo").contains("and costs $24.50.")
  })
}

test "a request to wait is stopped once by a new fee, and its limit follows that" {
  play(() => {
    ((sam, id), (bo, _)) = (sam_and_sheet(plain_steel(fee: 1)), invited("Bo"))
    order(sam, id, blanks(1, 1000, 400))
    tab = bo.open_tab("/sheets/{id}")
    fill_in(tab, "300", "200")
    tab.type("How many", "2")
    expect tab.value(limit_field) == "50.00"
    change_terms(sam, id, fee: 0.25)
    expect becomes_true(15s, () => tab.value(limit_field) == "48.50")
    tab.click(join_button)
    expect tab.has_text(css(".order-form"), "has changed") and still_waiting(bo).is_empty()
    tab.click(join_button)
    expect still_waiting(bo) == ["Bracket"]
  })
}
