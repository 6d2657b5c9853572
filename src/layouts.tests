// The number that ties a printout to its layout.
import test_tabs { css }
import server/scenarios { TestClient, becomes_true, kill, start, wait }
import ../share/placing { blanks }
import ./account { joined }
import ./fixtures { change_terms, move, newest_order, order, plain_steel, sam_and_sheet }
import ./main { play }
import ./orders
import ./sheet { Sheet }
import ./sheets { ShownOrder }
import ./steward

with scenarios

fn number(member: TestClient, id: Str) -> Int? { member.send(Server.sheets.one(id)).layout }

test "a lock takes the next number only if an order has come or gone since the last" {
  play(() => {
    ((sam, id), ann, bo) = (sam_and_sheet(plain_steel()), joined("Ann"), joined("Bo"))
    order(ann, id, blanks(1, 500, 300))
    expect number(sam, id) is none
    move(sam, id, [:locked])
    expect number(sam, id) == 1

    move(sam, id, [:open])
    expect number(sam, id) is none
    order(bo, id, blanks(1, 200, 100))
    move(sam, id, [:locked])
    expect number(sam, id) == 2

    move(sam, id, [:open])
    change_terms(sam, id, note: "Cutting on Friday")
    move(sam, id, [:locked])
    expect number(sam, id) == 2

    move(sam, id, [:open])
    order(bo, id, blanks(1, 50, 50))
    bo.send(Server.orders.withdraw(newest_order(bo, id)))
    move(sam, id, [:locked])
    expect number(sam, id) == 3
    kill()
    start([])
    expect number(bo, id) == 3
    move(sam, id, [:cut])
    expect number(bo, id) == 3
  })
}

// A row that's older than the numbers is read with their defaults.
test "a sheet that was locked before there were numbers is layout 1" {
  var sheet = Sheet { terms: plain_steel(), opened_at: Moment.epoch() }
  sheet.add_order("1", "ann", blanks(1, 500, 300))
  sheet = Sheet {
    terms: sheet.terms,
    opened_at: sheet.opened_at,
    stage: :locked,
    pieces: sheet.pieces,
  }

  expect sheet.layout == 1
  sheet.move_to(:open)
  sheet.add_order("2", "bo", blanks(1, 200, 100))
  expect sheet.layout == 2
}

// ## On the page

test "a layout's number is on its screen, its printout and its file" with test_tabs {
  set_time_limit(2m)
  play(() => {
    ((sam, id), ann) = (sam_and_sheet(plain_steel()), joined("Ann"))
    order(ann, id, blanks(1, 500, 300))
    tab = sam.open_tab("/sheets/{id}/cut-list")
    expect tab.texts(css("h1")) == ["Cut list: Steel"]

    for layout in 1..=2 {
      tab.visit("/sheets/{id}")
      expect tab.texts(css("h1")) == ["Steel Open"]
      tab.click("Lock the layout")
      expect tab.texts(css("h1")) == ["Steel Locked Layout {layout}"]
      tab.click("Cut list")
      tab.click("Download DXF")
      expect tab.downloads().last()?.name == "Steel layout {layout}.dxf"
      tab.set_printing(true)
      expect tab.is_visible("Cut list: Steel · Layout {layout}")
      tab.set_printing(false)
      move(sam, id, [:open])
      order(ann, id, blanks(1, 200, 100))
    }

    move(sam, id, [:locked, :cut])
    expect ann.open_tab("/sheets/{id}").texts(css("h1")) == ["Steel Cut Layout 3"]
  })
}

test "a steward is asked which layout they cut, and warned of any earlier one" with test_tabs {
  play(() => {
    ((sam, id), ann, bo) = (sam_and_sheet(plain_steel()), joined("Ann"), joined("Bo"))
    order(ann, id, blanks(1, 500, 300))
    move(sam, id, [:locked])
    tab = sam.open_tab("/sheets/{id}")
    tab.click("Mark as cut")
    expect tab.is_visible("Did you cut layout 1?")
    expect tab.has_text(css("dialog"), "Compare that number with the one on your printout")
    expect not tab.has_text(css("dialog"), "lower number")
    tab.click("Not yet")

    tab.click("Reopen")
    order(bo, id, blanks(1, 200, 100))
    move(sam, id, [:locked])
    tab.reload()
    tab.click("Mark as cut")
    expect tab.is_visible("Did you cut layout 2?")
    expect tab.has_text(css("dialog"), "Any with a lower number is out of date.")
    tab.click("Yes, it's cut")
    expect tab.texts(css("h1")) == ["Steel Cut Layout 2"]
  })
}

test "a yes about one layout doesn't mark a later one as cut" with test_tabs {
  play(() => {
    ((sam, id), ann) = (sam_and_sheet(plain_steel()), joined("Ann"))
    order(ann, id, blanks(1, 500, 300))
    move(sam, id, [:locked])
    tab = sam.open_tab("/sheets/{id}")
    tab.click("Mark as cut")

    // A page that hears of the reopening takes its question back.
    hears = each(true, false)
    if not hears { tab.set_network(:offline) }
    move(sam, id, [:open])
    wait(5s)
    order(ann, id, blanks(1, 200, 100))
    move(sam, id, [:locked])
    tab.set_network(:ok)
    wait(each(0s, 1m))
    expect tab.is_visible("Yes, it's cut") == not hears
    if not hears { tab.click("Yes, it's cut") }
    expect sam.send(Server.sheets.one(id)).stage is :locked
    expect becomes_true(15s, () => tab.texts(css("h1")) == ["Steel Locked Layout 2"])
  })
}

// ## A model that counts at each lock

type Step = place | withdraw | remove | refused_order | change_note | restart | lock_and_reopen
type Steps = List<Step> where 8 <= it.size <= 20

test "whatever happens between locks, each has the number that the rule gives" (steps: Steps) {
  set_time_limit(2m)
  play(() => {
    ((sam, id), bo) = (sam_and_sheet(plain_steel()), joined("Bo"))
    order(sam, id, blanks(1, 500, 300))
    var expected = 0, has_changed = true, bos = List<Text>(), seen = Map<Int, List<ShownOrder>>()
    for i, step in steps + [Step.lock_and_reopen] {
      match step {
        :place => {
          order(bo, id, blanks(1, 9, 9))
          bos.push(newest_order(bo, id))
          has_changed = true
        }
        :withdraw => {
          bo.send(Server.orders.withdraw(bos.pop() else continue))
          has_changed = true
        }
        :remove => {
          sam.send(Server.steward.remove_order(id, bos.pop() else continue, "Too small"))
          has_changed = true
        }
        :refused_order => expect order(bo, id, blanks(1, 2000, 9)) fails _
        :change_note => change_terms(sam, id, note: "Note {i}")
        :restart => {
          kill()
          start([])
        }
        :lock_and_reopen => {
          if has_changed { expected += 1 }
          has_changed = false
          move(sam, id, [:locked])
          sheet = sam.send(Server.sheets.one(id))
          expect sheet.layout == expected
          expect seen.get_or_insert(expected, sheet.orders) == sheet.orders
          move(sam, id, [:open])
        }
      }
    }
  })
}
