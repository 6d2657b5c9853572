// Generated orders, each of which is previewed on the page and then sent to the server.
import test_tabs { BrowserTab, css }
import server/scenarios { TestClient, becomes_true }
import ../share/geometry { Blank, Rect, rect }
import ../share/measures { Fee, Mm }
import ../share/placing { Wanted, blanks }
import ./fixtures { places_on, order, plain_steel, sam_and_sheet }
import ./main { play }
import ./orders
import ./page_fixtures { fill_in, turn_box }
import ./sheets

with scenarios, test_tabs

// With its gap, a piece is a whole number of 33.5 mm steps. Thirty of those just fill a row, so
// exact fits and tenths are both common.
type Steps = Int where 1 <= it <= 16
type Few = Int where 1 <= it <= 8

data Attempt { width: Steps, height: Steps, quantity: Few, may_turn: Bool, space: Few? }
type Action = order(Attempt) | withdraw(u8)
type Actions = List<Action> where 4 <= it.size <= 12

fn length(steps: Steps) -> Mm { Mm.units(335 * steps - 50) }

test "whatever has been ordered and withdrawn, the server does what the preview said" (
  actions: Actions,
  fee: Fee,
) {
  set_time_limit(2m)
  play(() => {
    (sam, id) = sam_and_sheet(plain_steel(fee: fee))
    tab = sam.open_tab("/sheets/{id}")
    for action in actions {
      match action {
        :order(attempt) => compare(sam, id, tab, attempt, fee)
        :withdraw(which) => {
          orders = sam.send(Server.sheets.one(id)).orders
          if not orders.is_empty() {
            sam.send(Server.orders.withdraw(orders[Int(which) % orders.size].id))
          }
        }
      }

      count = places_on(sam, id).size
      expect becomes_true(15s, () => tab.count(css(".piece")) == count)
    }
  })
}

// Types the order in, and returns it as the page would send it.
fn type_in(tab: BrowserTab, spaces: [Rect], attempt: Attempt) -> Wanted {
  (width, height) = (length(attempt.width), length(attempt.height))
  var wanted = blanks(attempt.quantity, width, height, attempt.may_turn)
  if tab.is_visible("Anywhere") { tab.click("Anywhere") }
  if attempt.space is some(number) and spaces.get(number - 1) is some(space) {
    tab.click(css(".spaces li:nth-child({number}) button"))
    wanted.within = space
  }

  fill_in(tab, "{width}", "{height}")
  tab.type("How many", "{attempt.quantity}")
  if tab.is_checked(turn_box) != attempt.may_turn { tab.click(turn_box) }
  wanted
}

fn previewed_places(tab: BrowserTab) -> List<Rect> {
  count = tab.count(css(".ghost-piece"))
  List.filled_by(count, i => {
    box = css(".ghost-piece:nth-last-child({count - i}) > rect")
    edges = ["x", "y", "width", "height"].filter_map(name => Mm.read(try tab.attribute(box, name)))
    rect(edges[0], edges[1], edges[2], edges[3])
  })
}

// Returns the words that the server refuses the order with, or none if it accepts it.
fn refusal_of(sam: TestClient, id: Str, wanted: Wanted) -> Text? {
  order(sam, id, wanted) catch e {
    return Text(
      e.message.strip_suffix(" Someone may have just taken it, so nothing was ordered.")
        else panic("{e}")
    )
  }

  none
}

fn compare(sam: TestClient, id: Str, tab: BrowserTab, attempt: Attempt, fee: Fee) {
  wanted = type_in(tab, sam.send(Server.sheets.one(id)).spaces, attempt)
  (verdict, previewed) = (copy tab.texts(css(".verdict"))[0], previewed_places(tab))
  refusal = refusal_of(sam, id, wanted) else {
    saved = sam.send(Server.sheets.one(id)).orders.last() else panic("it was accepted")
    cutting = if fee == 0 { "" } else { ", of which ${fee * wanted.quantity} is for cutting" }
    expect previewed == saved.places and verdict == "There's room. It costs ${saved.cost}{cutting}."
    return
  }

  // The hint is given just when the server would take the pieces if they could turn.
  expect previewed.is_empty()
  turnable = Wanted { ..wanted, blank: Blank { ..wanted.blank, may_turn: true } }
  if refusal_of(sam, id, turnable) is none {
    hint = if refusal.starts_with("There's no room") { "There would be" } else { "They'd all fit" }
    expect verdict == "{refusal} {hint} if you allowed turning."
    return
  }

  expect verdict == refusal
  rest = refusal.strip_prefix("There's room for only ") else return
  fitting = rest.cut(' ').0.to_int() else panic("that's not a number")
  expect refusal_of(sam, id, Wanted { ..wanted, quantity: fitting }) is none
}
