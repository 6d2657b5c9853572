// Chooses where an order's pieces go. The server decides with this, and the page previews with it.
import ./geometry { Blank, Plate, Rect, are_apart, rect_between }
import ./measures { Length, Mm }
import ./spaces { free_spaces }

pub type Quantity = Int where 1 <= it <= 50, "Order from 1 to 50 at a time."

// `within` is the space that the member chose, or none to go anywhere.
pub data Wanted { blank: Blank, quantity: Quantity = 1, within: Rect? = none }

// A blank's width and height, as it lies on the sheet.
type Footprint = (Length, Length)

// Returns a place for as many of the pieces as it can, which may be fewer than were wanted.
pub fn find_places(plate: Plate, taken: [Rect], wanted: Wanted) -> List<Rect> {
  claim is_sound_placement(plate, taken, wanted, result)

  Blank { width, height, may_turn } = wanted.blank
  upright: Footprint = (width, height)
  turned: Footprint = (height, width)
  var best = fill(plate, taken, wanted, [upright])
  if not may_turn or width == height { return best }

  // Turning each piece as it suits can fit fewer than laying them all one way, so try both. In a
  // tie, the pieces stay as they were ordered.
  all_turned = fill(plate, taken, wanted, [turned])
  if is_better(all_turned, best, taken) { best = all_turned }
  mixed = fill(plate, taken, wanted, [upright, turned])
  if is_better(mixed, best, taken) { mixed } else { best }
}

// Each place is on the sheet and clear of the old pieces and the other new ones, and is what the
// member asked for.
pub spec fn is_sound_placement(
  plate: Plate,
  taken: [Rect],
  wanted: Wanted,
  places: [Rect],
) -> Bool {
  places.size <= wanted.quantity and every i in 0..places.size {
    plate.is_free(taken, places[i])
      and wanted.blank.is_cut_by(places[i])
      and wanted.allows(places[i])
      and every j in 0..i { are_apart(places[i], places[j], plate.gap) }
  }
}

pub fn Wanted.allows(self, place: Rect) -> Bool {
  if @within is some(space) { space.contains(place) } else { true }
}

// More pieces are better, and so is using less of the sheet's height.
fn is_better(places: [Rect], other: [Rect], taken: [Rect]) -> Bool {
  if places.size != other.size { return places.size > other.size }
  max(depth(places), depth(taken)) < max(depth(other), depth(taken))
}

fn depth(places: [Rect]) -> Mm { places.map(place => place.bottom).max() else 0 }

fn fill(plate: Plate, taken: [Rect], wanted: Wanted, footprints: [Footprint]) -> List<Rect> {
  proved require every footprint in footprints { is_permitted(wanted.blank, footprint) }
  claim is_sound_placement(plate, taken, wanted, result)

  var places = List<Rect>(), occupied: List<Rect> = taken
  while places.size < wanted.quantity {
    invariant occupied == taken + places and is_sound_placement(plate, taken, wanted, places)

    place = next_place(plate, occupied, wanted, footprints) else break
    places.push(place)
    occupied.push(place)
  }

  places
}

spec fn is_permitted(blank: Blank, footprint: Footprint) -> Bool {
  footprint == (blank.width, blank.height)
    or (blank.may_turn and footprint == (blank.height, blank.width))
}

// Takes the place that uses the least fresh metal, and of those the first in reading order. So rows
// fill from the left, and small parts go in the gaps.
fn next_place(plate: Plate, taken: [Rect], wanted: Wanted, footprints: [Footprint]) -> Rect? {
  claim if result is some(place) {
    plate.is_free(taken, place)
      and wanted.allows(place)
      and footprints.has((place.width(), place.height()))
  }

  used = depth(taken)
  free_spaces(plate, taken)
    .flat_map(space => footprints.filter_map(footprint => in_corner(space, footprint)))
    .filter(place => wanted.allows(place))
    .min_by(place => (max(used, place.bottom), place.top, place.left))
}

fn in_corner(space: Rect, footprint: Footprint) -> Rect? {
  (width, height) = footprint
  place = try rect_between(space.left, space.top, space.left + width, space.top + height)
  if space.contains(place) { place } else { none }
}
