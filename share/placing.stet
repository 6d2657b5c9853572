// Chooses where an order's pieces go. The server decides with this, and the page previews with it.
import ./geometry { Blank, Plate, Rect, are_apart, rect_between }
import ./measures { Length, Mm }
import ./spaces { Survey, has_room, listed_spaces }

pub type Quantity = Int where 1 <= it <= 50, "Order from 1 to 50 at a time."

// `within` is the space that the member chose, which needn't still be listed, or none to go
// anywhere.
pub data Wanted { blank: Blank, quantity: Quantity = 1, within: Rect? = none }

// A blank's width and height, as it lies on the sheet.
type Footprint = (Length, Length)

// Returns a place for as many of the pieces as it can, which may be fewer than were wanted. An
// order that names no space gets the first try that fits the most: the whole sheet, or a listed
// space.
pub fn find_places(plate: Plate, taken: [Rect], wanted: Wanted) -> List<Rect> {
  spec tries = tries_for(plate, taken, wanted)
  claim is_sound_placement(plate, taken, wanted, result)
  claim is_first_with_most(plate, taken, tries, result)

  // If not even one piece fits on the sheet, none fits in a listed space.
  var most = try_once(plate, taken, wanted)
  if most.size == wanted.quantity or most.is_empty() or wanted.within is not none { return most }

  // The best place for one piece can spoil the room for the next, as when it deepens a short row.
  for done, space in listed_spaces(plate, taken) {
    invariant most.size < wanted.quantity
      and is_first_with_most(plate, taken, tries[..done + 1], most)

    places = try_once(plate, taken, wanted.in_space(space))
    if places.size == wanted.quantity { return places }
    if places.size > most.size { most = places }
  }

  most
}

spec fn tries_for(plate: Plate, taken: [Rect], wanted: Wanted) -> [Wanted] {
  if wanted.within is not none { return [wanted] }
  [wanted] + listed_spaces(plate, taken).map(space => wanted.in_space(space))
}

spec fn is_first_with_most(plate: Plate, taken: [Rect], tries: [Wanted], places: [Rect]) -> Bool {
  every tried in tries { try_once(plate, taken, tried).size <= places.size }
    and any i in 0..tries.size {
      places == try_once(plate, taken, tries[i])
        and every j in 0..i { try_once(plate, taken, tries[j]).size < places.size }
    }
}

// A member never gets more pieces by choosing a listed space than by leaving the choice to us.
pub proof fn no_listed_space_fits_more(plate: Plate, taken: [Rect], wanted: Wanted) {
  require wanted.within is none
  claim every space in listed_spaces(plate, taken) {
    find_places(plate, taken, wanted.in_space(space)).size <= find_places(plate, taken, wanted).size
  }
}

fn try_once(plate: Plate, taken: [Rect], wanted: Wanted) -> List<Rect> {
  claim is_sound_placement(plate, taken, wanted, result)
  claim is_each_best(plate, taken, wanted, result)

  // A try never stops while there's still a place for its next piece.
  claim result.size == wanted.quantity or not could_fit_another(plate, taken + result, wanted)
  claim result.is_empty() == not could_fit_another(plate, taken, wanted)

  Blank { width, height, may_turn } = wanted.blank
  upright: Footprint = (width, height)
  turned: Footprint = (height, width)
  var best = fill(plate, taken, wanted, [upright])
  if not may_turn or width == height { return best }

  // Turning each piece as it suits can fit fewer than laying them all one way, so try both. In a
  // tie, the pieces stay as they were ordered.
  all_turned = fill(plate, taken, wanted, [turned])
  if is_better(all_turned, best, taken) { best = all_turned }
  mixed = fill(plate, taken, wanted, [upright, turned])
  if is_better(mixed, best, taken) { best = mixed }
  if best.size == wanted.quantity { return best }

  // Pieces that all lie one way may leave room for more that lie the other.
  rest = Wanted { ..wanted, quantity: wanted.quantity - best.size }
  best + fill(plate, taken + best, rest, [upright, turned])
}

// Each place is on the sheet and clear of the old pieces and the other new ones, and is what the
// member asked for.
pub spec fn is_sound_placement(
  plate: Plate,
  taken: [Rect],
  wanted: Wanted,
  places: [Rect],
) -> Bool {
  places.size <= wanted.quantity and every i in 0..places.size {
    plate.is_free(taken, places[i])
      and wanted.blank.is_cut_by(places[i])
      and wanted.allows(places[i])
      and every j in 0..i { are_apart(places[i], places[j], plate.gap) }
  }
}

// There's room for each piece when its turn comes, and no better place for it, lying as it does.
pub spec fn is_each_best(plate: Plate, taken: [Rect], wanted: Wanted, places: [Rect]) -> Bool {
  every i in 0..places.size { is_best(plate, taken + places[..i], wanted, places[i]) }
}

spec fn is_best(plate: Plate, taken: [Rect], wanted: Wanted, place: Rect) -> Bool {
  has_room(plate, taken, place) and every other: Rect {
    is_alike = other.width() == place.width() and other.height() == place.height()

    // Of two places that are alike, the higher never uses more of the sheet's height.
    if is_alike and wanted.allows(other) and has_room(plate, taken, other) {
      (place.top, place.left) <= (other.top, other.left)
    }
  }
}

pub spec fn could_fit_another(plate: Plate, taken: [Rect], wanted: Wanted) -> Bool {
  any place: Rect {
    wanted.blank.is_cut_by(place) and wanted.allows(place) and has_room(plate, taken, place)
  }
}

fn Wanted.in_space(self, space: Rect) -> Wanted { Wanted { ..self, within: space } }

pub fn Wanted.allows(self, place: Rect) -> Bool {
  if @within is some(space) { space.contains(place) } else { true }
}

// More pieces are better, and so is using less of the sheet's height.
fn is_better(places: [Rect], other: [Rect], taken: [Rect]) -> Bool {
  if places.size != other.size { return places.size > other.size }
  max(depth(places), depth(taken)) < max(depth(other), depth(taken))
}

fn depth(places: [Rect]) -> Mm { places.map(place => place.bottom).max() else 0 }

fn fill(plate: Plate, taken: [Rect], wanted: Wanted, footprints: [Footprint]) -> List<Rect> {
  proved require every footprint in footprints { is_permitted(wanted.blank, footprint) }
  claim is_sound_placement(plate, taken, wanted, result)
  claim is_each_best(plate, taken, wanted, result)
  claim result.is_empty() or is_possible(plate, taken, wanted, footprints, result[0])
  claim result.size == wanted.quantity or every place: Rect {
    not is_possible(plate, taken + result, wanted, footprints, place)
  }

  var places = List<Rect>(), survey = Survey(plate, taken)
  while places.size < wanted.quantity {
    invariant survey.plate == plate and survey.taken == taken + places
    invariant is_sound_placement(plate, taken, wanted, places)
    invariant is_each_best(plate, taken, wanted, places)
    invariant places.is_empty() or is_possible(plate, taken, wanted, footprints, places[0])

    place = next_place(edit survey, wanted, footprints) else break
    places.push(place)
    survey.add(place)
  }

  places
}

spec fn is_permitted(blank: Blank, footprint: Footprint) -> Bool {
  footprint == (blank.width, blank.height)
    or (blank.may_turn and footprint == (blank.height, blank.width))
}

spec fn is_possible(
  plate: Plate,
  taken: [Rect],
  wanted: Wanted,
  footprints: [Footprint],
  place: Rect,
) -> Bool {
  has_room(plate, taken, place)
    and wanted.allows(place)
    and footprints.any(((width, height)) => place.width() == width and place.height() == height)
}

// Takes the place that uses the least fresh metal, and of those the first in reading order. So rows
// fill from the left, and small parts go in the gaps.
fn next_place(edit survey: Survey, wanted: Wanted, footprints: [Footprint]) -> Rect? {
  spec plate = old survey.plate
  spec taken = old survey.taken
  claim survey.plate == plate and survey.taken == taken
  claim if result is some(place) {
    is_possible(plate, taken, wanted, footprints, place) and is_best(plate, taken, wanted, place)
  } else {
    every place: Rect { not is_possible(plate, taken, wanted, footprints, place) }
  }

  used = depth(survey.taken)
  bounds = wanted.within else survey.plate.outline()
  corners = survey.free_spaces(bounds)
    .flat_map(space => footprints.filter_map(footprint => in_corner(space, footprint)))

  // Any place can slide up and left to the corner of its space, so only corners need trying.
  prove every place: Rect {
    if is_possible(plate, taken, wanted, footprints, place) {
      corners.any(
        corner => corner.top <= place.top
          and corner.left <= place.left
          and corner.width() == place.width()
          and corner.height() == place.height()
      )
    }
  }

  corners.min_by(place => (max(used, place.bottom), place.top, place.left))
}

fn in_corner(space: Rect, footprint: Footprint) -> Rect? {
  (width, height) = footprint
  place = try rect_between(space.left, space.top, space.left + width, space.top + height)
  if space.contains(place) { place } else { none }
}
