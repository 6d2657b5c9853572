// The steps in README.md's "Trying it".
import test_tabs { css, open_tab }
import server/scenarios
import ./account { sign_in_by_form }
import ./main { play }
import ./page_fixtures { fee_field, fill_in, metal_field, price_field }

with scenarios, test_tabs

test "the README's example goes from a new server to a first order's cut list" {
  set_time_limit(2m)
  play(() => {
    tab = open_tab("/")
    sign_in_by_form(tab, "admin", "a-password")
    tab.click("Open a sheet")
    for (label, text) in [
      (metal_field, "Mild steel, 2 mm"),
      ("Width (mm)", "1000"),
      ("Height (mm)", "500"),
      ("Cutting gap (mm)", "5"),
      (price_field, "200"),
      ("Share needed (%)", "20"),
      (fee_field, "0.50"),
    ] {
      tab.type(label, text)
    }

    tab.click("Open for orders")
    fill_in(tab, "300", "200")
    tab.type("How many", "2")
    expect tab.is_visible("There's room. It costs $49.00, of which $1.00 is for cutting.")
    tab.click("Place order")
    expect tab.is_visible("24% claimed") and tab.is_visible("Worth buying")

    tab.click("Lock the layout")
    tab.click("Cut list")
    expect tab.texts(css("tbody tr:has(td)"))
      == ["1.1 Admin Bracket 300 × 200 mm 0 mm 0 mm", "1.2 Admin Bracket 300 × 200 mm 305 mm 0 mm"]
    expect tab.is_visible("Print") and tab.is_visible("Download DXF")
  })
}
