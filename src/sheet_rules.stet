// How one change may take a sheet from `before` to `after`. `State.rules` applies these to every
// change. A sheet is none before it's opened, and would be none after it was deleted.
// `waited` says whether this change took a piece's order off a waiting list.
import ../share/geometry { Rect }
import ../share/rows { keeps_rows_apart }
import ../share/shares
import ./sheet { Piece, Sheet }

pub fn pieces_of(sheet: Sheet?) -> List<Piece> { sheet?.pieces else [] }

// A change that takes pieces off adds none but those that were waiting. So nobody's piece can be
// moved or replaced, even by a steward who is ordering.
pub fn displaces_nothing(before: Sheet?, after: Sheet?, waited: fn(Piece) -> Bool) -> Bool {
  (was, now) = (pieces_of(before), pieces_of(after))
  was.all(piece => now.has(piece)) or now.all(piece => was.has(piece) or waited(piece))
}

// A row goes when its pieces do, so this is about the rows of those that stay.
pub fn joins_no_rows(before: Sheet?, after: Sheet?) -> Bool {
  (some(was), some(now)) = (before, after) else return true
  keeps_rows_apart(staying_places(was, now), now.places(), was.terms.plate.gap)
}

fn staying_places(was: Sheet, now: Sheet) -> List<Rect> {
  was.pieces.filter(piece => now.pieces.has(piece)).map(piece => piece.place)
}

pub fn removes_only_for(user_id: Str, before: Sheet?, after: Sheet?) -> Bool {
  now = pieces_of(after)
  pieces_of(before).all(piece => piece.owner_id == user_id or now.has(piece))
}

// A piece carries its permission to be turned, so this is what makes that the owner's own.
pub fn adds_only_for(
  user_id: Str,
  before: Sheet?,
  after: Sheet?,
  waited: fn(Piece) -> Bool,
) -> Bool {
  was = pieces_of(before)
  pieces_of(after).all(piece => piece.owner_id == user_id or was.has(piece) or waited(piece))
}

// A sheet starts out open, goes only where Stage.may_become allows, and is never deleted.
pub fn follows_stages(before: Sheet?, after: Sheet?) -> Bool {
  now = after else return false
  was = before else return now.stage is :open
  now.stage == was.stage or was.stage.may_become(now.stage)
}

pub fn locks_only_when_worth_buying(before: Sheet?, after: Sheet?) -> Bool {
  now = after else return true
  now.stage is not :locked or before?.stage == :locked or now.is_worth_buying()
}

// The change that locks or reopens a sheet can't slip in another either, but for the orders that
// were waiting when it's reopened.
pub fn changes_only_while_open(before: Sheet?, after: Sheet?, waited: fn(Piece) -> Bool) -> Bool {
  (some(was), some(now)) = (before, after) else return true
  if was.stage is :open and now.stage is :open { return true }
  had = was.pieces.size
  now.terms == was.terms
    and had <= now.pieces.size
    and now.pieces[..had] == was.pieces
    and now.pieces[had..].all(piece => now.stage is :open and waited(piece))
}

// Members get the metal that they ordered from, and pay no more than they were told.
pub fn honors_offer(before: Sheet?, after: Sheet?) -> Bool {
  (some(was), some(now)) = (before, after) else return true
  was.pieces.is_empty()
    or (now.terms.metal == was.terms.metal
      and now.terms.plate == was.terms.plate
      and now.terms.price <= was.terms.price
      and not was.would_raise_a_cost_by_fee(now.terms))
}

// Whatever is done to the price and the fee together, an order that stays on a sheet gets no
// dearer.
pub proof fn no_order_gets_dearer(was: Sheet, now: Sheet, piece: Piece) {
  spec theirs = was.pieces.filter(it => it.belongs_to(piece.owner_id, piece.order_id))

  require honors_offer(was, now) and follows_stages(was, now) and was.pieces.has(piece)
  require now.pieces.filter(it => it.belongs_to(piece.owner_id, piece.order_id)) == theirs

  claim now.cost_of(piece.owner_id, piece.order_id) <= was.cost_of(piece.owner_id, piece.order_id)

  spec places = was.places_of(piece.owner_id, piece.order_id)
  prove now.places_of(piece.owner_id, piece.order_id) == places
  if now.terms.fee <= was.terms.fee {
    shares.lower_terms_cost_no_more(was.terms, now.terms, shares.area_of(places), places.size)
  }
}

pub fn is_ready_only_when_cut(before: Sheet?, after: Sheet?) -> Bool {
  now = after else return true
  now.stage is :cut or now.pickups.is_empty() or before?.pickups == now.pickups
}

// A steward locks or cuts the revision that they saw, so no two layouts may share one.
pub fn counts_revisions(before: Sheet?, after: Sheet?) -> Bool {
  (some(was), some(now)) = (before, after) else return true
  now.revision > was.revision
    or (now.revision == was.revision
      and now.terms == was.terms
      and now.stage == was.stage
      and now.pieces == was.pieces)
}

// Once a layout has been locked, its number stands for just those pieces, and is never used again.
pub fn numbers_layouts(before: Sheet?, after: Sheet?) -> Bool {
  (some(was), some(now)) = (before, after) else return true
  if now.layout != was.layout { return now.layout > was.layout }
  not is_number_taken(was) or (is_number_taken(now) and now.pieces == was.pieces)
}

fn is_number_taken(sheet: Sheet) -> Bool { sheet.stage is not :open or sheet.is_reopened }

// `history` is a sheet after each of any number of changes, from one lock to a later one.
pub proof fn one_number_means_one_layout(history: [Sheet]) {
  spec first = history[0]
  spec last = history[history.size - 1]

  require history.size > 0 and history[0].stage is :locked
  require every i in 1..history.size { numbers_layouts(history[i - 1], history[i]) }

  claim last.layout >= first.layout
  claim if last.layout == first.layout { last.pieces == first.pieces and is_number_taken(last) }

  if history.size > 1 { one_number_means_one_layout(history[..history.size - 1]) }
}

// `kept` has just the pieces that stay.
pub proof fn only_staying_rows_count(was: Sheet, kept: Sheet, now: Sheet) {
  spec staying = staying_places(was, now)

  require every piece in kept.pieces { was.pieces.has(piece) }
  require every piece in was.pieces { now.pieces.has(piece) == kept.pieces.has(piece) }
  require keeps_rows_apart(kept.places(), now.places(), was.terms.plate.gap)

  claim joins_no_rows(was, now)

  prove every place in staying { kept.places().has(place) }
  prove every piece in kept.pieces { staying.has(piece.place) }
  prove every place in kept.places() { staying.has(place) }
}
