// A sheet as it's saved, with the pieces that have been accepted on it.
import ../share/geometry { Blank, Rect, are_apart }
import ../share/placing { Wanted }
import ../share/terms { Terms }

pub data Piece { order_id: Text, owner_id: Text, blank: Blank, place: Rect }

// The whole layout is one row of the store, so one change sees and replaces all of it.
pub data Sheet { terms: Terms, opened_at: Moment, pieces: List<Piece> = [] }

pub fn Sheet.places(self) -> List<Rect> { @pieces.map(piece => piece.place) }

// No piece crosses the edge, is too close to another, or isn't what its owner asked for.
pub fn Sheet.is_safe_to_cut(self) -> Bool {
  plate = @terms.plate
  every i in 0..@pieces.size {
    plate.holds(@pieces[i].place)
      and @pieces[i].blank.is_cut_by(@pieces[i].place)
      and every j in 0..i { are_apart(@pieces[i].place, @pieces[j].place, plate.gap) }
  }
}

// Adds all of an order's pieces, or else fails and adds none.
pub fn Sheet.add_order(edit self, order_id: Str, owner_id: Str, wanted: Wanted) {
  places = placing.find_places(@terms.plate, @places(), wanted)
  if places.size < wanted.quantity { fail NoRoom { fitting: places.size } }
  @pieces.append(places.map(place => Piece { order_id, owner_id, blank: wanted.blank, place }))
}

pub data NoRoom { fitting: Int }
