// The list of sheets.
import test_tabs { css }
import server/scenarios { anonymous }
import ./account { joined }
import ./fixtures { sam_and_sheet, steel }
import ./main { play }
import ./steward

with scenarios

test "members see the sheets, newest first, and visitors don't" with test_tabs {
  play(() => {
    tab = joined("ann").open_tab("/")
    expect tab.has_text(css("main"), "No sheet is open for orders")

    (sam, _) = sam_and_sheet()
    _ = sam.send(Server.steward.open_sheet(Terms { ..steel(), metal: "Brass, 1 mm" }))
    tab.reload()
    expect tab.texts(css(".sheet-card h3")) == ["Brass, 1 mm", "Mild steel, 2 mm"]
    expect anonymous().send(Server.sheets.current()) fails e and e.kind is :signed_out
  })
}
