// How much of a sheet is claimed, and what each part of it costs.
import ./geometry { Rect }
import ./measures { Money }
import ./terms { Terms }

// The gaps between pieces don't count.
pub fn area_of(places: [Rect]) -> Int { places.sum(place => place.area()) }

pub fn is_worth_buying(terms: Terms, claimed_area: Int) -> Bool {
  claimed_area * 100 >= terms.target * terms.plate.area()
}

pub type Share = Decimal(1)

// A percentage, rounded down so that a sheet never seems to have reached its target before it has.
pub fn share_of(terms: Terms, area: Int) -> Share {
  claim if area >= 0 {
    (result.units >= terms.target * 10) == is_worth_buying(terms, area)
  }

  Share.units(area * 1000 / terms.plate.area())
}

// The area's share of the price, rounded down to a cent.
pub fn cost_of(terms: Terms, area: Int) -> Money {
  require area >= 0
  spec whole = terms.plate.area()
  claim result.units * whole <= terms.price.units * area < (result.units + 1) * whole

  // Nobody is paid to order, or pays more for a part of a sheet than for all of it.
  claim result >= 0
  claim if area <= whole { result <= terms.price }

  Money.units(terms.price.units * area / terms.plate.area())
}
