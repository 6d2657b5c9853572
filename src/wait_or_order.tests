// What the order form sends when the sheet changes under it.
import test_tabs { BrowserTab, css }
import server/scenarios { TestClient, wait }
import ../share/measures { Money }
import ../share/placing { blanks }
import ./fixtures {
  places_on, move, order, plain_steel, sam_and_full_sheet, sam_and_sheet, withdraw,
}
import ./main { play }
import ./my_pieces
import ./page_fixtures { come_back, fill_in, join_button, limit_field }
import ./people { invited }

with scenarios, test_tabs

// The limit of each of the member's orders, oldest first, or none for one that's on a sheet.
fn limits_of(member: TestClient) -> List<Money?> {
  member.send(Server.my_pieces.list()).reversed().map(it => it.limit)
}

test "a typed limit stays through other sizes and a lock, and is the one that's kept to" {
  play(() => {
    ((sam, id, ann), (bo, _)) = (sam_and_full_sheet(), invited("Bo"))
    tab = bo.open_tab("/sheets/{id}")
    fill_in(tab, "300", "200")
    expect tab.value(limit_field) == "24.00"
    tab.type("Height (mm)", "210")
    expect tab.value(limit_field) == "25.20"
    tab.type(limit_field, "10")
    for (label, first, second) in [("Height (mm)", "", "200"), ("Width (mm)", "1100", "300")] {
      tab.type(label, first)
      tab.type(label, second)
      expect tab.value(limit_field) == "10"
    }

    move(sam, id, [:locked])
    wait(5s)
    tab.click("Wait for room")
    expect tab.value(limit_field) == "10" and not tab.screen().contains("10 10")
    tab.click(join_button)
    move(sam, id, [:open])
    withdraw(ann)
    expect limits_of(bo) == [some(10)]
  })
}

test "a typed limit comes back with the rest of the form, after Back or a reload" {
  is_reload = each(false, true)
  play(() => {
    (sam, id, _) = sam_and_full_sheet()
    tab = sam.open_tab("/sheets/{id}")
    fill_in(tab, "300", "200")
    tab.type(limit_field, "10")
    tab.type("Height (mm)", "210")
    come_back(tab, is_reload)
    expect tab.value("Height (mm)") == "210" and tab.value(limit_field) == "10"
  })
}

// Returns Sam, a locked sheet that has room, and Bo, who has pressed "Wait for room" in his tab.
fn bo_asking_to_wait() -> (TestClient, Text, TestClient, BrowserTab) {
  ((sam, id), (ann, _), (bo, _)) = (sam_and_sheet(plain_steel()), invited("Ann"), invited("Bo"))
  order(ann, id, blanks(1, 500, 300))
  move(sam, id, [:locked])
  tab = bo.open_tab("/sheets/{id}")
  tab.click("Wait for room")
  (sam, id, bo, tab)
}

// Bo's Enter was stopped, and he's told `news`. He can still do either thing.
fn expect_choice(bo: TestClient, tab: BrowserTab, news: Str) {
  expect limits_of(bo).is_empty() and tab.has_text(css(".order-form"), news)
  expect tab.value(limit_field) == "10" and tab.value("What it's for") == "Rail"
  if each(false, true) {
    tab.click(join_button)
    expect limits_of(bo) == [some(10)]
  } else {
    tab.click("Place order")
    expect limits_of(bo) == [none] and not tab.is_visible(join_button)
  }
}

test "Enter on a request to wait doesn't order if the sheet has been reopened" {
  delay = each(3s, 200ms)
  play(() => {
    (sam, id, bo, tab) = bo_asking_to_wait()
    fill_in(tab, "300", "200")
    tab.type(limit_field, "10")
    tab.type("What it's for", "Rail")
    move(sam, id, [:open])
    wait(delay)
    tab.press("enter")
    wait(3s)
    expect places_on(sam, id).size == 1
    expect_choice(bo, tab, "This sheet has changed, and is open for orders again.")
  })
}

test "Enter on a request to wait doesn't order if room was freed, even while its member was away" {
  (delay, is_away) = each((3s, true), (3s, false), (200ms, false), (0s, false))
  play(() => {
    ((sam, id, ann), (bo, _)) = (sam_and_full_sheet(), invited("Bo"))
    tab = bo.open_tab("/sheets/{id}")
    fill_in(tab, "300", "200")
    tab.type(limit_field, "10")
    tab.type("What it's for", "Rail")
    if is_away { tab.click("My pieces") }
    withdraw(ann)
    wait(delay)
    if is_away { tab.back() }
    tab.press_in("What it's for", "enter")
    wait(3s)
    expect places_on(sam, id).is_empty()
    expect_choice(bo, tab, "has changed since")
  })
}

test "Enter on an order doesn't join the list if the sheet has been locked again" {
  delay = each(0s, 200ms, 3s)
  play(() => {
    (sam, id, bo, tab) = bo_asking_to_wait()
    move(sam, id, [:open])
    wait(3s)
    fill_in(tab, "300", "200")
    expect tab.is_enabled("Place order") and not tab.is_visible(join_button)
    move(sam, id, [:locked])
    wait(delay)
    tab.press("enter")
    wait(3s)
    expect limits_of(bo).is_empty()
    expect tab.is_visible("This sheet takes no more orders, but yours can wait for the next.")
  })
}

test "a member who makes their part fit can order it with Enter, whatever limit they'd typed" {
  has_limit = each(false, true)
  play(() => {
    ((_, id, _), (bo, _)) = (sam_and_full_sheet(), invited("Bo"))
    tab = bo.open_tab("/sheets/{id}")
    fill_in(tab, "300", "200")
    if has_limit { tab.type(limit_field, "1") }
    tab.type("Height (mm)", "50")
    expect not tab.is_visible(join_button)
    tab.press("enter")
    expect limits_of(bo) == [none]
  })
}

test "a member is told of a reopening even if there's still no room" {
  play(() => {
    ((sam, id, _), (bo, _)) = (sam_and_full_sheet(), invited("Bo"))
    tab = bo.open_tab("/sheets/{id}")
    fill_in(tab, "300", "200")
    move(sam, id, [:locked])
    wait(3s)
    tab.click("Wait for room")
    move(sam, id, [:open])
    wait(3s)
    tab.press_in("What it's for", "enter")
    expect limits_of(bo).is_empty()
      and tab.is_focused(css("[role=alert]", showing: "is open for orders again"))
  })
}

test "a limit of only spaces is refused, and doesn't make an order of a request to wait" {
  play(() => {
    (_, _, bo, tab) = bo_asking_to_wait()
    fill_in(tab, "300", "200")
    tab.type(limit_field, " ")
    tab.click(join_button)
    expect tab.is_focused(limit_field) and limits_of(bo).is_empty()
  })
}

test "choosing a space takes the list away, and Anywhere brings it back with the typed limit" {
  play(() => {
    ((_, id, _), (bo, _)) = (sam_and_full_sheet(), invited("Bo"))
    tab = bo.open_tab("/sheets/{id}")
    fill_in(tab, "300", "200")
    tab.type(limit_field, "10")
    tab.click("Space A, 1000 × 95 mm")
    expect tab.is_visible("There's no room for that size in that space.")
    expect tab.is_disabled("Place order") and not tab.is_visible(join_button)
    tab.click("Anywhere")
    expect tab.is_visible(join_button) and tab.value(limit_field) == "10"
  })
}

test "after Back, a part that has got room is a request to wait only if its limit was typed" {
  has_limit = each(false, true)
  play(() => {
    ((_, id, ann), (bo, _)) = (sam_and_full_sheet(), invited("Bo"))
    tab = bo.open_tab("/sheets/{id}")
    fill_in(tab, "300", "200")
    tab.type("What it's for", "Rail")
    if has_limit { tab.type(limit_field, "10") }
    tab.click("My pieces")
    withdraw(ann)
    tab.back()
    wait(3s)
    news = "This sheet or your part has changed since you set a limit."
    expect tab.value("Width (mm)") == "300" and tab.value("Height (mm)") == "200"
    expect tab.screen().contains(news) == has_limit and tab.is_visible(join_button) == has_limit
    expect tab.is_enabled("Place order") and tab.count(css("#order-news")) == Int(has_limit)
  })
}

test "a part that was typed for a locked sheet comes back, if that has been reopened since" {
  is_reload = each(false, true)
  play(() => {
    (sam, id, _, tab) = bo_asking_to_wait()
    fill_in(tab, "300", "200")
    move(sam, id, [:open])
    wait(3s)
    come_back(tab, is_reload)
    expect tab.value("Width (mm)") == "300" and tab.value("What it's for") == "Bracket"
  })
}
