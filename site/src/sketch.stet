// An order that's still being typed, and what would come of it. This uses the server's own rules,
// but it's only a preview, since the server decides from the layout as it is when the order comes.
import ../../share/geometry { Blank, Rect }
import ../../share/measures { Length, Money }
import ../../share/placing { Quantity, Wanted, find_places, fits_when_empty }
import ../../share/refusals
import ../../share/shares { area_of, cost_of, exact_metal_cost }
import ../../share/terms { Terms }
import ../../src/sheets { ShownSheet }
import ./shown_sheet { places_on }

// A number is none while its field is blank, or has something else in it.
pub data Sketch {
  width: Length? = none,
  height: Length? = none,
  quantity: Quantity? = 1,
  may_turn: Bool = false,
  within: Rect? = none,
}

pub type Preview = unfinished | fits(places: List<Rect>, cost: Money) | refused(reason: Text)

pub fn Sketch.preview(self, sheet: ShownSheet) -> Preview {
  // These are the conditions and the places that `orders.place` is proved to go by.
  claim if (@width, @height, @quantity) is (some(width), some(height), some(quantity)) {
    asked = Wanted {
      blank: Blank { width, height, may_turn: @may_turn },
      quantity,
      within: @within,
    }

    is_within_limit = places_on(sheet).size + quantity <= 500
    if result is :fits(shown, _) {
      is_within_limit
        and shown.size == quantity
        and shown == find_places(sheet.terms.plate, places_on(sheet), asked)
    } else {
      not is_within_limit or find_places(sheet.terms.plate, places_on(sheet), asked).size < quantity
    }
  }

  claim if result is :fits(shown, cost) {
    cost.units == exact_metal_cost(sheet.terms, area_of(shown)) + sheet.terms.fee.units * shown.size
  }

  (some(width), some(height), some(quantity)) = (@width, @height, @quantity) else return :unfinished
  var wanted = Wanted {
    blank: Blank { width, height, may_turn: @may_turn },
    quantity,
    within: @within,
  }

  taken = places_on(sheet)
  if refusals.would_be_too_many(taken.size, quantity) { return :refused(refusals.too_many_pieces) }

  places = find_places(sheet.terms.plate, taken, wanted)
  if places.size == quantity {
    return :fits(places, cost_of(sheet.terms, area_of(places), quantity))
  }

  reason = refusals.no_room(wanted, places.size)
  wanted.blank.may_turn = true
  would_fit = not @may_turn and find_places(sheet.terms.plate, taken, wanted).size == quantity
  outcome = if places.is_empty() { "There would be" } else { "They'd all fit" }
  :refused(if would_fit { "{reason} {outcome} if you allowed turning." } else { reason })
}

// What the order would cost on this sheet if there were room, which is where its limit starts.
pub type Quote = unfinished | too_large | costs(Money)

pub fn Sketch.quote(self, terms: Terms) -> Quote {
  (some(width), some(height), some(quantity)) = (@width, @height, @quantity) else return :unfinished
  blank = Blank { width, height, may_turn: @may_turn }
  if not fits_when_empty(terms.plate, blank, quantity) { return :too_large }
  :costs(cost_of(terms, blank.area() * quantity, quantity))
}
