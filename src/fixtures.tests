// What the tests start from.
import calls { ExportCall, Seen }
import server/scenarios { TestClient }
import ../share/geometry { Plate, Rect }
import ../share/measures { Fee, Price }
import ../share/placing { Wanted, blanks }
import ../share/shares
import ../share/stages { Pickup, Stage }
import ../share/terms { Note, Terms }
import ./my_pieces
import ./orders { Label }
import ./people { invited }
import ./sheets
import ./steward
import ./waiting { Placed }

// Half a square meter for $200, so each 100 × 100 mm is 2% of it, and costs $4.
pub fn steel() -> Terms {
  plate = Plate { width: 1000, height: 500, gap: 5 }
  Terms { metal: "Mild steel, 2 mm", plate, price: 200, target: 60 }
}

// Returns Sam, who is a steward, and the id of the sheet that they've opened.
pub fn sam_and_sheet() -> (TestClient, Text) {
  (sam, _) = invited("sam", :steward)
  id = sam.send(Server.steward.open_sheet(steel()))
  (sam, id)
}

pub fn ordering(sheet_id: Str, wanted: Wanted, label: Label = "Plate") -> ExportCall<()> {
  Server.orders.place(sheet_id, Seen.of(steel().offer()), wanted, label, "")
}

// The same, but it's called just "Steel", and is worth buying at 20%.
pub fn plain_steel() -> Terms { Terms { ..steel(), metal: "Steel", target: 20 } }

pub fn sam_and_plain_sheet() -> (TestClient, Text) {
  (sam, _) = invited("sam", :steward)
  id = sam.send(Server.steward.open_sheet(plain_steel()))
  (sam, id)
}

pub fn sam_and_sheet_with_fee(fee: Fee) -> (TestClient, Text) {
  (sam, _) = invited("sam", :steward)
  id = sam.send(Server.steward.open_sheet(Terms { ..plain_steel(), fee }))
  (sam, id)
}

// Orders from any sheet, as a member who is up to date.
pub fn order(member: TestClient, id: Str, wanted: Wanted, label: Label = "Plate", note: Note = "") {
  offer = member.send(Server.sheets.one(id)).terms.offer()
  member.send(Server.orders.place(id, Seen.of(offer), wanted, label, note))
}

// Returns Sam, and the id of a sheet on which they've ordered these.
pub fn sheet_with(earlier: [Wanted]) -> (TestClient, Text) {
  (sam, id) = sam_and_sheet()
  for wanted in earlier { sam.send(ordering(id, wanted)) }
  (sam, id)
}

// Where each piece on the sheet is, oldest first.
pub fn layout(member: TestClient, sheet_id: Str) -> List<Rect> {
  member.send(Server.sheets.one(sheet_id)).orders.flat_map(order => order.places)
}

// Takes the sheet through these stages, as a steward who is up to date.
pub fn move(steward: TestClient, sheet_id: Str, stages: [Stage]) {
  for stage in stages {
    seen = Seen.of(steward.send(Server.sheets.one(sheet_id)).revision)
    steward.send(Server.steward.set_stage(sheet_id, seen, stage))
  }
}

pub fn newest_order(member: TestClient, sheet_id: Str) -> Text {
  member.send(Server.sheets.one(sheet_id)).orders.last()?.id else panic("it has no orders")
}

// Marks the pieces of the member who has that name.
pub fn hand_over(steward: TestClient, sheet_id: Str, name: Str, pickup: Pickup) {
  bundles = steward.send(Server.sheets.one(sheet_id)).bundles
  theirs = bundles.first_where(bundle => bundle.name == name) else panic("they have no pieces")
  steward.send(
    Server.steward.set_pickup(sheet_id, theirs.member_id, Seen.of(theirs.pickup), pickup)
  )
}

// ## Waiting

// Returns Sam, a plain sheet's id, and Ann, who has left only a strip of 95 mm on it.
pub fn sam_and_full_sheet() -> (TestClient, Text, TestClient) {
  ((sam, id), (ann, _)) = (sam_and_plain_sheet(), invited("Ann"))
  order(ann, id, blanks(1, 1000, 400))
  (sam, id, ann)
}

// Joins the list from that sheet. With no `limit`, it's what the page would start with.
pub fn wait_for(
  member: TestClient,
  id: Str,
  wanted: Wanted,
  label: Label = "Plate",
  note: Note = "",
  limit: Price? = none,
) -> Placed? {
  (terms, blank, count) = (member.send(Server.sheets.one(id)).terms, wanted.blank, wanted.quantity)
  most = limit else shares.cost_of(terms, blank.area() * count, count)
  member.send(Server.waiting.join(id, Seen.of(terms.offer()), blank, count, most, label, note))
}

// The names of the member's waiting orders, oldest first.
pub fn still_waiting(member: TestClient) -> List<Text> {
  own = member.send(Server.my_pieces.list()).reversed()
  own.filter(it => it.progress is :waiting).map(it => copy it.label)
}
