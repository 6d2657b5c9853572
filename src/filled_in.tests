// Coming back to an order form that a search or a canceled order filled in.
import random
import test_tabs { BrowserTab, css }
import server/scenarios { TestClient, wait }
import ../share/geometry { rect }
import ../share/measures { Mm }
import ../share/placing { blanks }
import ./fixtures { Seed, places_on, move, order, plain_steel, sam_and_sheet }
import ./main { play }
import ./page_fixtures { come_back, join_button, turn_box }
import ./people { invited }

with scenarios, test_tabs

// Returns a tab whose form has a 300 × 200 that may be turned.
fn after_search(member: TestClient) -> BrowserTab {
  tab = member.open_tab("/")
  search(tab, may_turn: true)
  tab
}

fn search(tab: BrowserTab, may_turn: Bool) {
  tab.type("Width (mm)", "300")
  tab.type("Height (mm)", "200")
  if tab.is_checked("It may be turned") != may_turn { tab.click("It may be turned") }
  tab.click("Steel")
}

// Returns a tab whose form has two of those, called Doors, with a note.
fn after_canceled_order(sam: TestClient, id: Str, member: TestClient) -> BrowserTab {
  order(member, id, blanks(2, 300, 200, may_turn: true), "Doors", "Deburr them")
  move(sam, id, [:canceled])
  tab = member.open_tab("/my-pieces")
  tab.click("Wait for room for Doors")
  tab
}

fn size_in(tab: BrowserTab) -> Text { "{tab.value("Width (mm)")} × {tab.value("Height (mm)")}" }

test "the part that was searched for doesn't come back in place of the next" {
  is_reload = each(false, true)
  play(() => {
    ((_, id), (cy, _)) = (sam_and_sheet(plain_steel()), invited("Cy"))
    tab = after_search(cy)
    expect size_in(tab) == "300.0 × 200.0" and tab.is_checked(turn_box)
    tab.type("What it's for", "Door")
    tab.click("Place order")
    for (label, text) in [
      ("What it's for", "Rail"), ("Width (mm)", "100"), ("Height (mm)", "400"),
    ] {
      tab.type(label, text)
    }

    come_back(tab, is_reload)
    expect not tab.is_checked(turn_box) and ["100 × 400", " × "].has(size_in(tab))
    for (label, text) in [
      ("What it's for", "Rail"), ("Width (mm)", "100"), ("Height (mm)", "400"),
    ] {
      tab.type(label, text)
    }

    tab.click("Place order")
    expect places_on(cy, id)[1] == rect(305, 0, 100, 400)
  })
}

test "a box that was filled in and then cleared stays clear" {
  (is_reload, is_canceled) = (each(false, true), each(false, true))
  play(() => {
    ((sam, id), (cy, _)) = (sam_and_sheet(plain_steel()), invited("Cy"))
    tab = if is_canceled { after_canceled_order(sam, id, cy) } else { after_search(cy) }
    tab.click(turn_box)
    come_back(tab, is_reload)
    expect not tab.is_checked(turn_box)
  })
}

test "a canceled order doesn't come back in place of the next part either" {
  is_reload = each(false, true)
  play(() => {
    ((sam, id), (cy, _)) = (sam_and_sheet(plain_steel()), invited("Cy"))
    tab = after_canceled_order(sam, id, cy)
    tab.click(join_button)
    tab.click(css("button", text: "Wait for room"))
    tab.type("Width (mm)", "100")
    come_back(tab, is_reload)
    expect not tab.is_checked(turn_box) and ["100 × ", " × "].has(size_in(tab))
    expect tab.value("How many") == "1" and tab.value("What it's for") == ""
  })
}

test "nor does a part that was still being sent when its member left" {
  play(() => {
    (sam, _) = sam_and_sheet(plain_steel())
    tab = after_search(sam)
    tab.type("What it's for", "Door")
    tab.set_network(:late_request(3s))
    tab.click("Place order")
    tab.click("My pieces")
    wait(10s)
    tab.back()
    expect not tab.is_checked(turn_box) and size_in(tab) == " × "
  })
}

test "a form that was filled in and hasn't been touched comes back as it was" {
  (is_reload, is_canceled) = (each(false, true), each(false, true))
  play(() => {
    ((sam, id), (cy, _)) = (sam_and_sheet(plain_steel()), invited("Cy"))
    tab = if is_canceled { after_canceled_order(sam, id, cy) } else { after_search(cy) }
    come_back(tab, is_reload)
    expect size_in(tab) == "300.0 × 200.0" and tab.is_checked(turn_box)
  })
}

test "the address of another member's canceled order fills nothing in" {
  play(() => {
    ((sam, id), (ann, _), (bo, _)) = (sam_and_sheet(plain_steel()), invited("Ann"), invited("Bo"))
    tab = bo.open_tab(after_canceled_order(sam, id, ann).address())
    expect tab.address().contains("?again=") and tab.count(css(".order-form")) == 0
    tab.click("Wait for room")
    expect entries_in(tab) == empty_form
  })
}

// ## Any history

const fields = [
  "Width (mm)",
  "Height (mm)",
  "How many",
  "What it's for",
  "Note to the steward (optional)",
]

const empty_form: List<Text> = ["", "", "1.0", "", "", "false"]

// What's in each field, and then the box. A number is given in one way, however it was typed.
fn entries_in(tab: BrowserTab) -> List<Text> {
  if tab.count(css("button", text: "Wait for room")) == 1 { tab.click("Wait for room") }
  texts = fields.map(label => tab.value(label))
  texts.map(text => Mm.read(text).map(number => "{number}") else copy text)
    + ["{tab.is_checked(turn_box)}"]
}

test "after Back or a reload, each field is as it was left, or as on an empty form" (seed: Seed) {
  set_time_limit(2m)
  play(() => {
    ((sam, id), (cy, _)) = (sam_and_sheet(plain_steel()), invited("Cy"))
    is_canceled = seed % 2 == 1
    tab = if is_canceled { after_canceled_order(sam, id, cy) } else { after_search(cy) }
    var draw = random.new(seed)
    for round in 0..8 {
      for _ in 0..draw.below(4) {
        _ = entries_in(tab)
        match draw.below(5) {
          0 | 1 => tab.type(fields[draw.below(5)], ["", "3", "40"][draw.below(3)])
          2 => tab.click(turn_box)
          3 => if not is_canceled { tab.click(css(".spaces li:first-child button")) }
          else => {
            for i in [0, 1, 2, 3] {
              if tab.value(fields[i]) == "" { tab.type(fields[i], "1") }
            }

            tab.press_in("What it's for", "enter")
            wait(1s)
          }
        }
      }

      left = entries_in(tab)
      come_back(tab, is_reload: draw.below(2) == 0)
      for i, entry in entries_in(tab) { expect [left[i][..], empty_form[i][..]].has(entry) }

      // Nothing from before gets into the form when it's filled in again.
      if round % 2 == 0 { continue }
      may_turn = is_canceled or draw.below(2) == 0
      tab.click(if is_canceled { "My pieces" } else { "Sheets" })
      if is_canceled { tab.click("Wait for room for Doors") } else { search(tab, may_turn) }
      expect size_in(tab) == "300.0 × 200.0" and tab.is_checked(turn_box) == may_turn
    }
  })
}
