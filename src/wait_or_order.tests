// What the order form sends when the sheet changes under it. The numbered cases are the owner's.
import test_tabs { BrowserTab }
import server/scenarios { TestClient, wait }
import ../share/measures { Money }
import ./fixtures { move, sam_and_full_sheet }
import ./main { play }
import ./my_pieces
import ./order_form { fill_in }
import ./people { invited }
import ./wait_offer { join, limit }
import ./waiting_list { withdraw }

with scenarios, test_tabs

// The limit of each of the member's orders, oldest first, or none for one that's on a sheet.
fn limits_of(member: TestClient) -> List<Money?> {
  member.send(Server.my_pieces.list()).reversed().map(it => it.limit)
}

test "case 2: a typed limit stays through other sizes and a lock, and is the one that's kept to" {
  play(() => {
    ((sam, id, ann), (bo, _)) = (sam_and_full_sheet(), invited("Bo"))
    tab = bo.open_tab("/sheets/{id}")
    fill_in(tab, "300", "200")
    expect tab.value(limit) == "24.00"
    tab.type("Height (mm)", "210")
    expect tab.value(limit) == "25.20"
    tab.type(limit, "10")
    for (label, first, second) in [("Height (mm)", "", "200"), ("Width (mm)", "1100", "300")] {
      tab.type(label, first)
      tab.type(label, second)
      expect tab.value(limit) == "10"
    }

    move(sam, id, [:locked])
    wait(5s)
    tab.click("Wait for room")
    expect tab.value(limit) == "10"
    tab.click(join)
    move(sam, id, [:open])
    withdraw(ann)
    expect limits_of(bo) == [some(10)]
  })
}

test "a typed limit comes back with the rest of the form, after Back or a reload" {
  is_reload = each(false, true)
  play(() => {
    (sam, id, _) = sam_and_full_sheet()
    tab = sam.open_tab("/sheets/{id}")
    fill_in(tab, "300", "200")
    tab.type(limit, "10")
    tab.type("Height (mm)", "210")
    come_back(tab, is_reload)
    expect tab.value("Height (mm)") == "210" and tab.value(limit) == "10"
  })
}

pub fn come_back(tab: BrowserTab, is_reload: Bool) {
  if is_reload { return tab.reload() }
  tab.click("My pieces")
  tab.back()
}
