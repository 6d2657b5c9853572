// Chooses where an order's pieces go. The server decides with this, and the page previews with it.
import ./geometry { Blank, Plate, Rect, are_apart, rect_between }
import ./measures { Length, Mm }
import ./spaces { Survey, has_room, listed_spaces }

pub type Quantity = Int where 1 <= it <= 50, "Order from 1 to 50 at a time."

// `within` is the space that the member chose, which needn't still be listed, or none to go
// anywhere.
pub data Wanted { blank: Blank, quantity: Quantity = 1, within: Rect? = none }

// A blank's width and height, as it lies on the sheet.
type Footprint = (Length, Length)

// Returns a place for as many of the pieces as it can, which may be fewer than were wanted. An
// order that names no space gets the first try that fits the most: the whole sheet, or a listed
// space.
pub fn find_places(plate: Plate, taken: [Rect], wanted: Wanted) -> List<Rect> {
  spec tries = tries_for(plate, taken, wanted)
  claim is_sound_placement(plate, taken, wanted, result)
  claim is_first_with_most(plate, taken, tries, result)
  claim each_has_room(plate, taken, result)

  var most = try_once(plate, taken, wanted)
  if most.size == wanted.quantity or wanted.within is not none { return most }

  // If not even one piece fits on the sheet, none fits in a listed space.
  if most.is_empty() { return most }

  // The best place for one piece can spoil the room for the next, as when it deepens a short row.
  for done, space in listed_spaces(plate, taken) {
    invariant most.size < wanted.quantity
      and is_first_with_most(plate, taken, tries[..done + 1], most)

    places = try_once(plate, taken, wanted.in_space(space))
    if places.size == wanted.quantity { return places }
    if places.size > most.size { most = places }
  }

  most
}

pub fn fits_when_empty(plate: Plate, blank: Blank, quantity: Quantity) -> Bool {
  find_places(plate, [], Wanted { blank, quantity }).size == quantity
}

spec fn tries_for(plate: Plate, taken: [Rect], wanted: Wanted) -> [Wanted] {
  if wanted.within is not none { return [wanted] }
  [wanted] + listed_spaces(plate, taken).map(space => wanted.in_space(space))
}

spec fn is_first_with_most(plate: Plate, taken: [Rect], tries: [Wanted], places: [Rect]) -> Bool {
  every tried in tries { try_once(plate, taken, tried).size <= places.size }
    and any i in 0..tries.size {
      places == try_once(plate, taken, tries[i])
        and every j in 0..i { try_once(plate, taken, tries[j]).size < places.size }
    }
}

// Places the pieces in just the space that's named, or else on the whole sheet.
fn try_once(plate: Plate, taken: [Rect], wanted: Wanted) -> List<Rect> {
  claim is_sound_placement(plate, taken, wanted, result)
  claim is_each_best(plate, taken, wanted, result)

  // A try never stops while there's still a place for its next piece.
  claim result.size == wanted.quantity or not could_fit_another(plate, taken + result, wanted)
  claim result.is_empty() == not could_fit_another(plate, taken, wanted)

  Blank { width, height, may_turn } = wanted.blank
  upright: Footprint = (width, height)
  turned: Footprint = (height, width)
  var best = fill(plate, taken, wanted, [upright])
  if not may_turn or width == height { return best }

  // Turning each piece as it suits can fit fewer than laying them all one way, so try both. In a
  // tie, the pieces stay as they were ordered.
  all_turned = fill(plate, taken, wanted, [turned])
  if is_better(all_turned, best, taken) { best = all_turned }
  mixed = fill(plate, taken, wanted, [upright, turned])
  if is_better(mixed, best, taken) { best = mixed }
  if best.size == wanted.quantity { return best }

  // Pieces that all lie one way may leave room for more that lie the other.
  rest = Wanted { ..wanted, quantity: wanted.quantity - best.size }
  best + fill(plate, taken + best, rest, [upright, turned])
}

// Each place is on the sheet and clear of the old pieces and the other new ones, and is what the
// member asked for.
pub spec fn is_sound_placement(
  plate: Plate,
  taken: [Rect],
  wanted: Wanted,
  places: [Rect],
) -> Bool {
  places.size <= wanted.quantity and every i in 0..places.size {
    plate.is_free(taken, places[i])
      and wanted.blank.is_cut_by(places[i])
      and wanted.allows(places[i])
      and every j in 0..i { are_apart(places[i], places[j], plate.gap) }
  }
}

// The `if` only leaves out lists that are too long to exist.
pub spec fn each_has_room(plate: Plate, taken: [Rect], places: [Rect]) -> Bool {
  every i in 0..places.size {
    if taken.size + i <= Size.max_items() { has_room(plate, taken + places[..i], places[i]) }
  }
}

// There's room for each piece when its turn comes, and no better place for it, lying as it does.
pub spec fn is_each_best(plate: Plate, taken: [Rect], wanted: Wanted, places: [Rect]) -> Bool {
  every i in 0..places.size {
    is_best(plate, taken + places[..i], wanted.within, places[i])
  }
}

spec fn is_best(plate: Plate, taken: [Rect], within: Rect?, place: Rect) -> Bool {
  has_room(plate, taken, place) and every other: Rect {
    is_alike = other.width() == place.width() and other.height() == place.height()

    // Of two places that are alike, the higher never uses more of the sheet's height.
    if is_alike and is_inside(within, other) and has_room(plate, taken, other) {
      (place.top, place.left) <= (other.top, other.left)
    }
  }
}

pub spec fn could_fit_another(plate: Plate, taken: [Rect], wanted: Wanted) -> Bool {
  any place: Rect {
    wanted.blank.is_cut_by(place) and wanted.allows(place) and has_room(plate, taken, place)
  }
}

fn Wanted.in_space(self, space: Rect) -> Wanted { Wanted { ..self, within: space } }

pub fn Wanted.allows(self, place: Rect) -> Bool { is_inside(@within, place) }

fn is_inside(within: Rect?, place: Rect) -> Bool {
  if within is some(space) { space.contains(place) } else { true }
}

// More pieces are better, and so is using less of the sheet's height.
fn is_better(places: [Rect], other: [Rect], taken: [Rect]) -> Bool {
  if places.size != other.size { return places.size > other.size }
  max(depth(places), depth(taken)) < max(depth(other), depth(taken))
}

fn depth(places: [Rect]) -> Mm { places.map(place => place.bottom).max() else 0 }

fn fill(plate: Plate, taken: [Rect], wanted: Wanted, footprints: [Footprint]) -> List<Rect> {
  proved require every footprint in footprints { is_permitted(wanted.blank, footprint) }
  claim is_sound_placement(plate, taken, wanted, result)
  claim is_each_best(plate, taken, wanted, result)
  claim result == in_turn(Survey(plate, taken), wanted.within, footprints, wanted.quantity)
  claim result.is_empty() or is_possible(plate, taken, wanted.within, footprints, result[0])
  claim result.size == wanted.quantity or every place: Rect {
    not is_possible(plate, taken + result, wanted.within, footprints, place)
  }

  var places = List<Rect>(), survey = Survey(plate, taken)
  while places.size < wanted.quantity {
    invariant survey.plate == plate and survey.taken == taken + places
    invariant is_sound_placement(plate, taken, wanted, places)
    invariant is_each_best(plate, taken, wanted, places)
    invariant places + in_turn(survey, wanted.within, footprints, wanted.quantity - places.size)
      == in_turn(Survey(plate, taken), wanted.within, footprints, wanted.quantity)
    invariant places.is_empty() or is_possible(plate, taken, wanted.within, footprints, places[0])

    (place, after) = place_next(survey, wanted.within, footprints) else break
    places.push(place)
    survey = after
  }

  places
}

spec fn is_permitted(blank: Blank, footprint: Footprint) -> Bool {
  footprint == (blank.width, blank.height)
    or (blank.may_turn and footprint == (blank.height, blank.width))
}

spec fn is_possible(
  plate: Plate,
  taken: [Rect],
  within: Rect?,
  footprints: [Footprint],
  place: Rect,
) -> Bool {
  has_room(plate, taken, place)
    and is_inside(within, place)
    and footprints.any(((width, height)) => place.width() == width and place.height() == height)
}

// Returns the next piece's place, and the sheet with that piece on it.
fn place_next(take survey: Survey, within: Rect?, footprints: [Footprint]) -> (Rect, Survey)? {
  place = try next_place(edit survey, within, footprints)
  survey.add(place)
  (place, survey)
}

// Takes the place that uses the least fresh metal, and of those the first in reading order. So rows
// fill from the left, and small parts go in the gaps.
fn next_place(edit survey: Survey, within: Rect?, footprints: [Footprint]) -> Rect? {
  spec plate = old survey.plate
  spec taken = old survey.taken
  claim survey.plate == plate and survey.taken == taken
  claim if result is some(place) {
    is_possible(plate, taken, within, footprints, place) and is_best(plate, taken, within, place)
  } else {
    every place: Rect { not is_possible(plate, taken, within, footprints, place) }
  }

  used = depth(survey.taken)
  bounds = within else survey.plate.outline()
  corners = survey.free_spaces(bounds)
    .flat_map(space => footprints.filter_map(footprint => in_corner(space, footprint)))

  // Any place can slide up and left to the corner of its space, so only corners need trying.
  prove every place: Rect {
    if is_possible(plate, taken, within, footprints, place) {
      corners.any(
        corner => corner.top <= place.top
          and corner.left <= place.left
          and corner.width() == place.width()
          and corner.height() == place.height()
      )
    }
  }

  corners.min_by(place => (max(used, place.bottom), place.top, place.left))
}

fn in_corner(space: Rect, footprint: Footprint) -> Rect? {
  (width, height) = footprint
  place = try rect_between(space.left, space.top, space.left + width, space.top + height)
  if space.contains(place) { place } else { none }
}

// A piece of just a listed space's size fills that space.
pub proof fn a_listed_space_fits_its_size(plate: Plate, taken: [Rect], space: Rect, blank: Blank) {
  require listed_spaces(plate, taken).has(space) and blank.is_cut_by(space)
  require try_once(plate, taken, Wanted { blank, within: space }) returns _
  claim find_places(plate, taken, Wanted { blank, within: space }) == [space]
}

// ## Comparing one order with another

// A member never gets more pieces by choosing a listed space than by leaving the choice to us.
pub proof fn no_listed_space_fits_more(plate: Plate, taken: [Rect], wanted: Wanted) {
  require wanted.within is none
  claim every space in listed_spaces(plate, taken) {
    find_places(plate, taken, wanted.in_space(space)).size <= find_places(plate, taken, wanted).size
  }
}

// If a refusal says that there's room for only some number, an order for that number is accepted.
pub proof fn what_fitted_is_accepted(plate: Plate, taken: [Rect], wanted: Wanted, count: Quantity) {
  spec fewer = Wanted { ..wanted, quantity: count }
  spec retries = tries_for(plate, taken, fewer)

  require count == find_places(plate, taken, wanted).size
  require every_try_returns(plate, taken, fewer)

  claim find_places(plate, taken, fewer).size == count

  spec tries = tries_for(plate, taken, wanted)
  prove every i in 0..tries.size {
    if try_once(plate, taken, tries[i]).size == count {
      find_places(plate, taken, fewer).size >= count
    }
  } by {
    prove retries[i] == Wanted { ..tries[i], quantity: count }
    a_try_fits_as_many_again(plate, taken, tries[i], count)
    prove try_once(plate, taken, retries[i]).size == count
  }
}

// Like any claim, that one is about calls that return.
pub spec fn every_try_returns(plate: Plate, taken: [Rect], wanted: Wanted) -> Bool {
  listed_spaces(plate, taken) returns _
    and every tried in tries_for(plate, taken, wanted) { try_once(plate, taken, tried) returns _ }
}

proof fn a_try_fits_as_many_again(plate: Plate, taken: [Rect], wanted: Wanted, count: Quantity) {
  require count == try_once(plate, taken, wanted).size
  claim try_once(plate, taken, Wanted { ..wanted, quantity: count }).size == count
}

// The places of up to `count` pieces, taken one after another.
spec fn in_turn(survey: Survey, within: Rect?, footprints: [Footprint], count: Int) -> [Rect] {
  claim result.size <= max(count, 0)

  if count <= 0 { return [] }
  (place, after) = place_next(survey, within, footprints) else return []
  [place] + in_turn(after, within, footprints, count - 1)
}

// The first pieces go to the same places, however many are to follow.
proof fn fewer_go_first(
  survey: Survey,
  within: Rect?,
  footprints: [Footprint],
  few: Int,
  many: Int,
) {
  about in_turn(survey, within, footprints, few), in_turn(survey, within, footprints, many)

  require 0 <= few <= many

  spec all = in_turn(survey, within, footprints, many)
  claim in_turn(survey, within, footprints, few) == all[..min(few, all.size)]

  if few > 0 and place_next(survey, within, footprints) is some((_, after)) {
    fewer_go_first(after, within, footprints, few - 1, many - 1)
  }
}
