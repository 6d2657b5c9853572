// What the tests start from, and the calls that they share. page_fixtures.tests has the helpers
// for a tab. People come from `joined` in account.tests, and `invited` in people.tests.
import calls { CallError, Edit, ExportCall, Seen }
import tasks
import server/scenarios { Checkpoint, TestClient, last_as_reply, set_disk_fault, wait }
import ../share/geometry { Plate, Rect }
import ../share/labels { Label }
import ../share/measures { Fee, Money, Price, mm_text }
import ../share/placing { Wanted, blanks }
import ../share/shares
import ../share/stages { Pickup, Stage }
import ../share/terms { Metal, Note, Terms }
import ./my_pieces
import ./orders
import ./people { invited }
import ./sheets
import ./steward
import ./waiting { Placed }

// ## Sheets to start from

// Half a square meter for $200, so each 100 × 100 mm is 2% of it, and costs $4.
pub fn steel() -> Terms {
  plate = Plate { width: 1000, height: 500, gap: 5 }
  Terms { metal: "Mild steel, 2 mm", plate, price: 200, target: 60 }
}

// The same, but it's called just "Steel", and is worth buying at 20%.
pub fn plain_steel(fee: Fee = 0) -> Terms { Terms { ..steel(), metal: "Steel", fee, target: 20 } }

// Returns Sam, who is a steward, and the id of the sheet that they've opened.
pub fn sam_and_sheet(terms: Terms = steel()) -> (TestClient, Text) {
  (sam, _) = invited("sam", :steward)
  id = sam.send(Server.steward.open_sheet(terms))
  (sam, id)
}

// Returns Sam, and the id of a sheet on which they've ordered these.
pub fn sheet_with(earlier: [Wanted]) -> (TestClient, Text) {
  (sam, id) = sam_and_sheet()
  for wanted in earlier { sam.send(ordering(id, wanted)) }
  (sam, id)
}

// ## Ordering

// The call that orders from a sheet of `steel()`, which hasn't been sent yet.
pub fn ordering(sheet_id: Str, wanted: Wanted, label: Label = "Plate") -> ExportCall<()> {
  Server.orders.place(sheet_id, Seen.of(steel().offer()), wanted, label, "")
}

// Orders from any sheet, as a member who is up to date.
pub fn order(member: TestClient, id: Str, wanted: Wanted, label: Label = "Plate", note: Note = "") {
  offer = terms_of(member, id).offer()
  member.send(Server.orders.place(id, Seen.of(offer), wanted, label, note))
}

// Withdraws the member's oldest order.
pub fn withdraw(member: TestClient) {
  oldest = member.send(Server.my_pieces.list()).last() else panic("they have none")
  member.send(Server.orders.withdraw(oldest.id))
}

// ## Running a sheet

// Edits just the terms that are named, as a steward who is up to date.
pub fn change_terms(
  steward: TestClient,
  id: Str,
  metal: Metal? = none,
  price: Price? = none,
  fee: Fee? = none,
  note: Note? = none,
) {
  was = terms_of(steward, id)
  now = Terms {
    ..was,
    metal: metal else was.metal,
    price: price else was.price,
    fee: fee else was.fee,
    note: note else was.note,
  }

  _ = steward.send(Server.steward.set_terms(id, Edit.of(was, now)))
}

pub const too_dear = "That fee would raise the cost of an order that's already on this sheet."

// Takes the sheet through these stages, as a steward who is up to date.
pub fn move(steward: TestClient, sheet_id: Str, stages: [Stage]) {
  for stage in stages {
    seen = Seen.of(steward.send(Server.sheets.one(sheet_id)).revision)
    steward.send(Server.steward.set_stage(sheet_id, seen, stage))
  }
}

// Marks the pieces of the member who has that name.
pub fn hand_over(steward: TestClient, sheet_id: Str, name: Str, pickup: Pickup) {
  bundles = steward.send(Server.sheets.one(sheet_id)).bundles
  theirs = bundles.first_where(bundle => bundle.name == name) else panic("they have no pieces")
  steward.send(
    Server.steward.set_pickup(sheet_id, theirs.member_id, Seen.of(theirs.pickup), pickup)
  )
}

// ## Reading back

pub fn terms_of(member: TestClient, id: Str) -> Terms { member.send(Server.sheets.one(id)).terms }

// Where each piece on the sheet is, oldest first.
pub fn places_on(member: TestClient, sheet_id: Str) -> List<Rect> {
  member.send(Server.sheets.one(sheet_id)).orders.flat_map(order => order.places)
}

// Such as "Bo 0 0 $24.00" for each order on the sheet, with its first piece's place.
pub fn orders_on(member: TestClient, id: Str) -> List<Text> {
  member.send(Server.sheets.one(id)).orders
    .map(it => "{it.owner} {mm_text(it.places[0].left)} {mm_text(it.places[0].top)} ${it.cost}")
}

pub fn newest_order(member: TestClient, sheet_id: Str) -> Text {
  member.send(Server.sheets.one(sheet_id)).orders.last()?.id else panic("it has no orders")
}

// The costs in the member's own list, oldest first.
pub fn costs_for(member: TestClient) -> List<Money> {
  member.send(Server.my_pieces.list()).reversed().map(it => it.cost)
}

// ## Waiting

// Returns Sam, a plain sheet's id, and Ann, who has left only a strip of 95 mm on it.
pub fn sam_and_full_sheet() -> (TestClient, Text, TestClient) {
  ((sam, id), (ann, _)) = (sam_and_sheet(plain_steel()), invited("Ann"))
  order(ann, id, blanks(1, 1000, 400))
  (sam, id, ann)
}

// Joins the list from that sheet. With no `limit`, it's what the page would start with.
pub fn wait_for(
  member: TestClient,
  id: Str,
  wanted: Wanted,
  label: Label = "Plate",
  note: Note = "",
  limit: Price? = none,
) -> Placed? {
  (terms, blank, count) = (terms_of(member, id), wanted.blank, wanted.quantity)
  most = limit else shares.cost_of(terms, blank.area() * count, count)
  member.send(Server.waiting.join(id, Seen.of(terms.offer()), blank, count, most, label, note))
}

// The names of the member's waiting orders, oldest first.
pub fn still_waiting(member: TestClient) -> List<Text> {
  own = member.send(Server.my_pieces.list()).reversed()
  own.filter(it => it.progress is :waiting).map(it => copy it.label)
}

pub fn first_waiting(sam: TestClient) -> Text {
  copy sam.send(Server.steward.waiting_lists()).lists[0].orders[0].id
}

// ## Mail

pub fn mail_count(since: Checkpoint, name: Str) -> Int {
  since.outgoing_calls("MAIL {name}@example.com").size
}

pub fn last_mail(since: Checkpoint, name: Str) -> Text {
  "{last_as_reply(since.outgoing_calls("MAIL {name}@example.com")).body}"
}

// ## Histories and races

// A history takes a few seconds.
pub type Seed = u32 where it < 24

// Runs them at once, each that many tenths of a second late, and says which were accepted.
pub fn race(lags: [Int], call: concurrent fn(Int) fails CallError) -> List<Bool> {
  set_disk_fault(:slow(500ms))
  told = tasks.map_index(lags.size, i => {
    wait(100ms * lags[i])
    call(i) catch _ { return false }
    true
  })

  set_disk_fault(:ok)
  told
}
