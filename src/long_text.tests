// What people type can be long, and can have no spaces in it, as a link doesn't.
import calls { Seen }
import test_tabs { BrowserTab, css }
import server/scenarios { TestClient, anonymous, checkpoint }
import ../share/placing { blanks }
import ../share/terms { Terms }
import ./account { mailed_code, signed_in }
import ./fixtures { move, newest_order, order, plain_steel, sam_and_sheet, steel, wait_for }
import ./main { play }
import ./orders
import ./page_fixtures { fill_in }
import ./people { invited_as }
import ./reset
import ./steward

with scenarios, test_tabs

// Returns a steward whose name is `name`.
fn steward_called(name: Str) -> TestClient {
  since = checkpoint()
  signed_in("admin").send(Server.people.invite(name, "sam@example.com", :steward))
  anonymous().send(Server.reset.set_password(mailed_code("sam", since), "a-password"))
  signed_in("sam")
}

// Nothing is off the edge, has to be scrolled to sideways, or is cut short in its cell.
fn expect_all_in_view(tab: BrowserTab) {
  for part in ["html", ":has(> table)", "td", ".card"] {
    expect tab.count(css(part)) == 0 or not tab.overflows_horizontally(css(part))
  }
}

fn expect_fits_everywhere(tab: BrowserTab) {
  for (width, is_printing) in [(390, false), (1280, false), (720, true)] {
    tab.resize(width, 1000)
    tab.set_printing(is_printing)
    expect_all_in_view(tab)
  }

  tab.set_printing(false)
}

test "with the longest text in every field, each screen fits a phone, a desk and the paper" {
  set_time_limit(3m)
  word = each("WWWWWWWWWW", "WWWW WWWWW")
  play(() => {
    sam = steward_called(word.repeat(10))
    terms = Terms { ..steel(), metal: word.repeat(6), note: word.repeat(50) }
    ids = List.filled_by(3, _ => sam.send(Server.steward.open_sheet(terms)))
    (offer, label, note) = (Seen.of(terms.offer()), word.repeat(6), word.repeat(50))
    for id in ids {
      for wanted in [blanks(1, 600.5, 500), blanks(1, 100, 100)] {
        sam.send(Server.orders.place(id, offer, wanted, label, note))
      }

      sam.send(Server.steward.remove_order(id, newest_order(sam, id), word.repeat(20)))
    }

    _ = wait_for(sam, ids[0], blanks(1, 1000, 500), label, note, limit: 100_000)
    move(sam, ids[1], [:locked, :cut])
    move(sam, ids[2], [:canceled])
    (open, cut) = ("/sheets/{ids[0]}", "/sheets/{ids[1]}")
    tab = sam.open_tab("/")
    for address in [
      "/",
      "/my-pieces",
      "/past",
      "/people",
      "/waiting",
      open,
      cut,
      "{cut}/cut-list",
    ] {
      tab.visit(address)
      expect_fits_everywhere(tab)
    }

    // This order waits from the canceled sheet, and goes at once to the open one.
    tab.visit("/sheets/{ids[2]}")
    tab.click("Wait for room")
    fill_in(tab, "100", "100")
    tab.type("What it's for", label)
    expect_fits_everywhere(tab)
    tab.click("Join the waiting list")
    expect tab.count(css(".placed")) == 1
    expect_fits_everywhere(tab)
  })
}

test "so do the longest name and address of a disabled member, and the questions that give them" {
  set_time_limit(3m)
  play(() => {
    (sam, id) = sam_and_sheet(plain_steel())
    for i, name in ["W".repeat(100), "w".repeat(100), "Bo"] {
      (member, member_id) = invited_as(name, "{"w".repeat(63)}{i}")
      order(member, id, blanks(1, 300, 200), "Part {i}")
      sam.send(Server.people.set_disabled(member_id, true))
    }

    tab = sam.open_tab("/sheets/{id}")
    expect not tab.bounding_box(css("td span", text: "Bo"))
      .overlaps(tab.bounding_box(css("tr:last-child .badge")))
    tab.resize(390, 1000)
    for button in ["Remove Part 0", "Lock the layout"] {
      tab.click(button)
      expect not tab.overflows_horizontally(css("dialog"))
      tab.press("escape")
    }

    tab.click("Lock the layout")
    tab.click("Lock it anyway")
    expect_fits_everywhere(tab)
    move(sam, id, [:cut])
    for address in ["/sheets/{id}", "/sheets/{id}/cut-list"] {
      tab.visit(address)
      expect_fits_everywhere(tab)
    }
  })
}
