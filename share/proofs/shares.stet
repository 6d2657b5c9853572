// The lemmas behind the claims in shares.stet.
part of shares

proof fn costs_round_down(terms: Terms, areas: [Size]) {
  spec whole = exact_area(terms.plate.width, terms.plate.height)
  claim areas.sum(area => exact_metal_cost(terms, area)) * whole <= terms.price.units * areas.sum()

  if areas.size > 0 { costs_round_down(terms, areas[..areas.size - 1]) }
}

// ## Pieces that don't overlap have no more area than their sheet
// This counts squares of a tenth of a millimeter, down each column and then across.

spec fn none_overlap(places: [Rect]) -> Bool {
  every i in 0..places.size {
    every j in 0..i { are_apart(places[i], places[j], 0) }
  }
}

spec fn crosses(place: Rect, x: Int) -> Bool { place.left.units <= x < place.right.units }

spec fn covers(place: Rect, x: Int, y: Int) -> Int {
  if crosses(place, x) and place.top.units <= y < place.bottom.units { 1 } else { 0 }
}

// How many squares the piece covers in column x, above y.
spec fn covered_above(place: Rect, x: Int, y: Int) -> Int {
  if crosses(place, x) { max(min(place.bottom.units, y) - place.top.units, 0) } else { 0 }
}

spec fn area_left_of(place: Rect, x: Int) -> Int {
  max(min(place.right.units, x) - place.left.units, 0) * (place.bottom.units - place.top.units)
}

proof fn a_square_is_covered_once(places: [Rect], x: Int, y: Int) {
  require none_overlap(places)
  claim places.sum(place => covers(place, x, y)) <= 1

  if places.last() is some(last) {
    earlier = places[..places.size - 1]
    a_square_is_covered_once(earlier, x, y)
    prove covers(last, x, y) == 0 or every place in earlier { covers(place, x, y) == 0 }
  }
}

proof fn a_column_fits(places: [Rect], x: Int, y: Int) {
  require none_overlap(places) and y >= 0
  claim places.sum(place => covered_above(place, x, y)) <= y

  if y > 0 {
    a_column_fits(places, x, y - 1)
    a_square_is_covered_once(places, x, y - 1)
    sums_add(
      places,
      place => covered_above(place, x, y - 1),
      place => covers(place, x, y - 1),
      place => covered_above(place, x, y),
    )
  }
}

proof fn columns_fit(places: [Rect], height: Int, x: Int) {
  require none_overlap(places) and x >= 0 and height >= 0
  require every place in places { place.bottom.units <= height }
  claim places.sum(place => area_left_of(place, x)) <= x * height

  if x > 0 {
    columns_fit(places, height, x - 1)
    a_column_fits(places, x - 1, height)
    sums_add(
      places,
      place => area_left_of(place, x - 1),
      place => covered_above(place, x - 1, height),
      place => area_left_of(place, x),
    )
  }
}

proof fn sums_add(places: [Rect], f: fn(Rect) -> Int, g: fn(Rect) -> Int, both: fn(Rect) -> Int) {
  require every place in places { both(place) == f(place) + g(place) }
  claim places.sum(both) == places.sum(f) + places.sum(g)
}
