// A sheet as it's saved, with the pieces that have been accepted on it.
import calls
import unicode
import ../share/geometry { Blank, Rect, are_apart }
import ../share/measures { Money }
import ../share/placing { Wanted }
import ../share/rows { keeps_rows_apart }
import ../share/shares { exact_area, exact_metal_cost }
import ../share/stages { Pickup, Stage }
import ../share/terms { Terms }

pub data Piece { order_id: Text, owner_id: Text, blank: Blank, place: Rect }

pub fn Piece.belongs_to(self, owner_id: Str, order_id: Str) -> Bool {
  @order_id == order_id and @owner_id == owner_id
}

// Two names with the same key are the same metal.
pub fn metal_key(metal: Str) -> Text { unicode.name_key(metal) }

// The whole layout is one row of the store, so one change sees and replaces all of it.
pub data Sheet {
  terms: Terms,
  opened_at: Moment,
  stage: Stage = :open,
  pieces: List<Piece> = [],
  pickups: Map<Text, Pickup> = Map(),  // by member id

  // This goes up when the terms, the stage or the pieces change, so that a steward can only lock or
  // cut the layout that they were looking at.
  revision: Int = 1,

  // `layout` is saved under that name, but is only the number that these pieces are locked under,
  // or will be. The first order to come or go after a lock starts the next layout, and until then
  // `is_reopened` is true.
  layout: Int = 1,
  is_reopened: Bool = false,
}

pub fn Sheet.places(self) -> List<Rect> { @pieces.map(piece => piece.place) }

pub fn Sheet.places_of(self, owner_id: Str, order_id: Str) -> List<Rect> {
  @pieces.filter(piece => piece.belongs_to(owner_id, order_id)).map(piece => piece.place)
}

// An order pays for the sizes that it asked for and one fee for each piece, and for nobody else's
// pieces.
pub fn Sheet.cost_of(self, owner_id: Str, order_id: Str) -> Money {
  spec theirs = @pieces.filter(piece => piece.belongs_to(owner_id, order_id))
  claim if @is_safe_to_cut() and @stage is not :canceled {
    result.units == exact_metal_cost(@terms, ordered_area(theirs)) + @terms.fee.units * theirs.size
  }

  // Nobody pays for pieces that won't be cut.
  claim if @stage is :canceled or theirs.is_empty() { result == 0 }

  if @stage is :canceled { return 0 }
  places = @places_of(owner_id, order_id)
  area = shares.area_of(places)
  prove if @is_safe_to_cut() { area == ordered_area(theirs) } by {
    prove every piece in theirs {
      exact_area(piece.place.width(), piece.place.height())
        == exact_area(piece.blank.width, piece.blank.height)
    }
  }

  shares.cost_of(@terms, area, places.size)
}

pub spec fn ordered_area(pieces: [Piece]) -> Int {
  pieces.sum(piece => exact_area(piece.blank.width, piece.blank.height))
}

// The ids of the members who have pieces here, in the order that they came.
pub fn Sheet.owners(self) -> List<Text> { Map.of(@pieces, piece => (piece.owner_id, true)).keys() }

pub fn Sheet.pickup_of(self, member_id: Str) -> Pickup { @pickups.get(member_id) else :waiting }

pub fn Sheet.is_finished(self) -> Bool {
  @stage is :canceled or (@stage is :cut and @owners().all(id => @pickup_of(id) is :collected))
}

pub fn Sheet.is_worth_buying(self) -> Bool {
  // It's the sizes that were ordered that count, whichever way the pieces lie.
  spec whole = exact_area(@terms.plate.width, @terms.plate.height)
  claim if @is_safe_to_cut() {
    result == (100 * ordered_area(@pieces) >= @terms.target * whole)
  }

  shares.is_worth_buying(@terms, shares.area_of(@places()))
}

// No piece crosses the edge, is too close to another, or isn't what its owner asked for.
pub fn Sheet.is_safe_to_cut(self) -> Bool {
  plate = @terms.plate
  every i in 0..@pieces.size {
    plate.holds(@pieces[i].place)
      and @pieces[i].blank.is_cut_by(@pieces[i].place)
      and every j in 0..i { are_apart(@pieces[i].place, @pieces[j].place, plate.gap) }
  }
}

fn Sheet.check_is_open(self) {
  if @stage is not :open {
    fail calls.invalid("This sheet {@stage.description()}, so it can't be changed.")
  }
}

// A printout from the last lock may still be about, so other pieces need another number.
fn Sheet.note_change_of_pieces(edit self) {
  if @is_reopened { @layout += 1 }
  @is_reopened = false
  @revision += 1
}

pub fn Sheet.move_to(edit self, stage: Stage) {
  if not @stage.may_become(stage) {
    fail calls.invalid("That can't be done to a sheet that {@stage.description()}.")
  }

  if stage is :locked and not @is_worth_buying() {
    fail calls.invalid("This sheet can't be locked until {@terms.target}% of it is claimed.")
  }

  @stage = stage
  @is_reopened = stage is :open
  @revision += 1
}

// Adds all of an order's pieces, or else fails and adds none.
pub fn Sheet.add_order(edit self, order_id: Str, owner_id: Str, wanted: Wanted) {
  spec had = (old @pieces).size
  spec found = (old self).places_for(wanted)
  claim if fails { @pieces == old @pieces } else { @pieces.size == had + wanted.quantity }

  // An open sheet takes any order that there's room for, in just the places that were found.
  claim succeeds == (old @stage is :open and found.size == wanted.quantity)
  claim if succeeds { @places() == (old self).places() + found }
  claim if fails and old @stage is :open { fails NoRoom(room) and room.fitting == found.size }

  // Nobody loses a piece to this order, and its owner gets nothing but what they asked for.
  claim @pieces[..had] == old @pieces
  claim every piece in @pieces[had..] {
    piece.belongs_to(owner_id, order_id)
      and piece.blank == wanted.blank
      and wanted.allows(piece.place)
  }

  claim keeps_rows_apart((old self).places(), @places(), @terms.plate.gap)

  @check_is_open()
  places = placing.find_places(@terms.plate, @places(), wanted)
  if places.size < wanted.quantity { fail NoRoom { fitting: places.size } }
  @pieces.append(places.map(place => Piece { order_id, owner_id, blank: wanted.blank, place }))
  @note_change_of_pieces()
  prove @places() == (old self).places() + places
  proof rows.respecting_rows_keeps_them_apart((old self).places(), @places(), @terms.plate.gap)
}

pub data NoRoom { fitting: Int }

pub spec fn Sheet.places_for(self, wanted: Wanted) -> [Rect] {
  placing.find_places(@terms.plate, @places(), wanted)
}

pub fn Sheet.remove_order(edit self, owner_id: Str, order_id: Str) {
  @check_is_open()
  @pieces.retain(piece => not piece.belongs_to(owner_id, order_id))
  @note_change_of_pieces()
}

// Returns the ids of the orders that came off, each once.
pub fn Sheet.remove_orders_of(edit self, owner_id: Str) -> List<Text> {
  claim succeeds == (old @stage is :open and (old @pieces).any(piece => piece.owner_id == owner_id))
  claim if succeeds {
    @pieces == (old @pieces).filter(piece => piece.owner_id != owner_id) and every id: Text {
      result.has(id) == (old @pieces).any(piece => piece.belongs_to(owner_id, id))
    }
  }

  @check_is_open()
  theirs = @pieces.filter(piece => piece.owner_id == owner_id)
  if theirs.is_empty() { fail calls.not_found("They have no orders on this sheet.") }
  @pieces.retain(piece => piece.owner_id != owner_id)
  @note_change_of_pieces()
  Map.of(theirs, piece => (piece.order_id, true)).keys()
}

// A higher fee does no harm if a lower price makes up for it in every order.
pub fn Sheet.would_raise_a_cost_by_fee(self, terms: Terms) -> Bool {
  if terms.fee <= @terms.fee { return false }
  edited = Sheet { ..self, terms }
  @pieces.any(piece => {
    edited.cost_of(piece.owner_id, piece.order_id) > @cost_of(piece.owner_id, piece.order_id)
  })
}

pub fn Sheet.set_terms(edit self, terms: Terms) {
  @check_is_open()
  if not @pieces.is_empty() {
    if terms.metal != @terms.metal or terms.plate != @terms.plate {
      fail calls.invalid("This sheet has orders, so its metal, size and gap can't be changed.")
    }

    if terms.price > @terms.price {
      fail calls.invalid("This sheet has orders, so its price can only go down.", field: "price")
    }

    if @would_raise_a_cost_by_fee(terms) {
      fail calls.invalid(
        "That fee would raise the cost of an order that's already on this sheet.",
        field: "fee",
      )
    }
  }

  @terms = terms
  @revision += 1
}

// A steward can go back a step too, since it's easy to press the wrong member's button.
pub fn Sheet.set_pickup(edit self, member_id: Str, pickup: Pickup) {
  if @stage is not :cut {
    fail calls.invalid("Pieces can't be ready until their sheet is cut.")
  }

  if not @owners().has(member_id) { fail calls.not_found("They have no pieces on this sheet.") }
  @pickups[member_id] = pickup
}
