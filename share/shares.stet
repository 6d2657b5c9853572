// How much of a sheet is claimed, and what each part of it costs.
part proofs/shares

import ./geometry { Plate, Rect, are_apart }
import ./measures { Fee, Mm, Money }
import ./terms { Terms }

// The gaps between pieces don't count.
pub fn area_of(places: [Rect]) -> Int {
  claim result
    == places.sum(place => exact_area(place.right - place.left, place.bottom - place.top))
  claim result >= 0

  places.sum(place => place.area())
}

// What the claims mean by an area, in hundredths of a square millimeter. No code uses it.
pub spec fn exact_area(width: Mm, height: Mm) -> Int { width.units * height.units }

pub fn is_worth_buying(terms: Terms, claimed_area: Int) -> Bool {
  spec whole = exact_area(terms.plate.width, terms.plate.height)
  claim result == (100 * claimed_area >= terms.target * whole)

  // Nobody buys a sheet for no pieces, and a full one is always worth it.
  claim if claimed_area <= 0 { not result }
  claim if claimed_area >= whole { result }

  claimed_area * 100 >= terms.target * terms.plate.area()
}

pub type Share = Decimal(1)

// A percentage, rounded down so that a sheet never seems to have reached its target before it has.
pub fn share_of(terms: Terms, area: Int) -> Share {
  claim if area >= 0 {
    (result.units >= terms.target * 10) == is_worth_buying(terms, area)
  }

  Share.units(area * 1000 / terms.plate.area())
}

pub proof fn the_fee_claims_no_share(terms: Terms, fee: Fee, area: Int) {
  claim share_of(Terms { ..terms, fee }, area) == share_of(terms, area)
  claim is_worth_buying(Terms { ..terms, fee }, area) == is_worth_buying(terms, area)
}

// What an order costs, where `area` is that of all its pieces together.
pub fn cost_of(terms: Terms, area: Int, pieces: Int) -> Money {
  require area >= 0 and pieces >= 0
  claim result.units == exact_metal_cost(terms, area) + terms.fee.units * pieces
  claim if terms.fee == 0 { result == metal_cost(terms, area) }

  metal_cost(terms, area) + cutting_cost(terms, pieces)
}

pub fn cutting_cost(terms: Terms, pieces: Int) -> Money {
  claim result.units == terms.fee.units * pieces

  terms.fee * pieces
}

// The area's share of the price, rounded down to a cent. It's private, so that no screen can give
// it as a cost and leave out the fee.
fn metal_cost(terms: Terms, area: Int) -> Money {
  require area >= 0
  spec whole = exact_area(terms.plate.width, terms.plate.height)
  claim result.units == exact_metal_cost(terms, area)
  claim result.units * whole <= terms.price.units * area < (result.units + 1) * whole

  // Nobody is paid to order, or pays more for a part of a sheet than for all of it.
  claim result >= 0
  claim if area <= whole { result <= terms.price }

  Money.units(terms.price.units * area / terms.plate.area())
}

// In cents.
pub spec fn exact_metal_cost(terms: Terms, area: Int) -> Int {
  terms.price.units * area / exact_area(terms.plate.width, terms.plate.height)
}

pub proof fn lower_terms_cost_no_more(was: Terms, now: Terms, area: Int, pieces: Int) {
  require area >= 0 and pieces >= 0
  require now.plate == was.plate and now.price <= was.price and now.fee <= was.fee

  claim exact_metal_cost(now, area) + now.fee.units * pieces
    <= exact_metal_cost(was, area) + was.fee.units * pieces

  prove now.price.units * area <= was.price.units * area
  prove exact_metal_cost(now, area) <= exact_metal_cost(was, area)
}

// However a sheet is shared out, its members together never pay more for the metal than it costs.
pub proof fn costs_add_up_to_no_more_than_the_price(terms: Terms, areas: [Size]) {
  spec whole = exact_area(terms.plate.width, terms.plate.height)

  require areas.sum() <= whole

  claim areas.sum(area => exact_metal_cost(terms, area)) <= terms.price.units

  costs_round_down(terms, areas)
}

// No metal is counted twice, so a sheet is never over 100% claimed.
pub proof fn no_more_is_claimed_than_there_is(plate: Plate, places: [Rect]) {
  require every i in 0..places.size {
    plate.holds(places[i]) and every j in 0..i { are_apart(places[i], places[j], plate.gap) }
  }

  claim area_of(places) <= exact_area(plate.width, plate.height)

  columns_fit(places, plate.height.units, plate.width.units)
  sum_same(
    places,
    place => area_left_of(place, plate.width.units),
    place => exact_area(place.right - place.left, place.bottom - place.top),
  )
}
