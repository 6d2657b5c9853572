// Where there's still room on a sheet. A space already allows for the cutting gap, so a piece of
// just its size fits in it.
import ./geometry { Plate, Rect, are_apart, rect_between }
import ./measures { Gap, Mm }
import ./rows { Row, are_in_order, respects_rows, rows_of }

// Whether the edge, the cutting gap and the rows all allow a new piece at `place`.
pub spec fn has_room(plate: Plate, taken: [Rect], place: Rect) -> Bool {
  plate.is_free(taken, place) and respects_rows(rows_of(taken, plate.gap), place, plate.gap)
}

pub spec fn is_in_one(spaces: [Rect], spot: Rect) -> Bool {
  spaces.any(space => space.contains(spot))
}

// A sheet that's being searched for room. Carving the pieces out of a row's strip is the slow part,
// so each strip is kept as it was left, and an order's next piece only carves out the one before.
pub type Survey {
  pub readonly plate: Plate,
  pub readonly taken: List<Rect>,
  carvings: Map<Rect, Carving> = Map(),
}
  claim every strip, carving in @carvings {
    carving.done <= @taken.size
      and is_left_of(strip, @taken[..carving.done], @plate.gap, carving.spaces)
  }

// What's left of a strip after the first `done` of the sheet's pieces.
data Carving { spaces: List<Rect>, done: Size = 0 }

// Whether `spaces` cover just those parts of `strip` that are clear of the pieces.
spec fn is_left_of(strip: Rect, taken: [Rect], gap: Gap, spaces: [Rect]) -> Bool {
  every space in spaces { is_clear_in(strip, taken, gap, space) } and every spot: Rect {
    if is_clear_in(strip, taken, gap, spot) { is_in_one(spaces, spot) }
  }
}

spec fn is_clear_in(strip: Rect, taken: [Rect], gap: Gap, spot: Rect) -> Bool {
  strip.contains(spot) and taken.all(place => are_apart(spot, place, gap))
}

pub fn Survey.new(plate: Plate, taken: [Rect]) -> Survey { Survey { plate, taken } }

pub fn Survey.add(edit self, place: Rect) { @taken.push(place) }

// Returns every space inside `bounds` that a piece could have the top left corner of. They may
// overlap.
pub fn Survey.free_spaces(edit self, bounds: Rect) -> List<Rect> {
  spec plate = old @plate
  spec taken = old @taken
  claim @plate == plate and @taken == taken
  claim every space in result { bounds.contains(space) and has_room(plate, taken, space) }
  claim every spot: Rect {
    if bounds.contains(spot) and has_room(plate, taken, spot) { is_in_one(result, spot) }
  }

  rows = rows_of(@taken, @plate.gap)
  var spaces = List<Rect>(), next_top: Mm = 0
  for i, row in rows {
    invariant @plate == plate and @taken == taken
    invariant every space in spaces { bounds.contains(space) and has_room(plate, taken, space) }
    invariant every j in 0..i { rows[j].bottom + plate.gap <= next_top }
    invariant every spot: Rect {
      if spot.top < next_top and bounds.contains(spot) and has_room(plate, taken, spot) {
        is_in_one(spaces, spot)
      }
    }

    limit = if rows.get(i + 1) is some(next) { next.top - @plate.gap } else { @plate.height }
    spaces.extend(room_for_a_row(@plate, bounds, next_top, row.top - @plate.gap))
    spaces.extend(@spaces_in_row(bounds, row, limit))
    next_top = row.bottom + @plate.gap
  }

  spaces + room_for_a_row(@plate, bounds, next_top, @plate.height)
}

fn room_for_a_row(plate: Plate, bounds: Rect, top: Mm, bottom: Mm) -> List<Rect> {
  claim every space in result {
    plate.holds(space) and bounds.contains(space) and top <= space.top and space.bottom <= bottom
  }

  (right, lowest) = (min(bounds.right, plate.width), min(bounds.bottom, plate.height))
  strip = rect_between(bounds.left, max(top, bounds.top), right, min(bottom, lowest)) else return []
  [strip]
}

// A piece on the row's top line may deepen the row as far as `limit`. One that's tucked under
// another has to stay inside it, or the rows would soon run together.
fn Survey.spaces_in_row(edit self, bounds: Rect, row: Row, limit: Mm) -> List<Rect> {
  claim @plate == old @plate and @taken == old @taken
  claim every space in result {
    is_clear_in_row(@plate, @taken, bounds, row, limit, space) and row.admits(space)
  }

  claim every spot: Rect {
    if is_clear_in_row(@plate, @taken, bounds, row, limit, spot) and row.admits(spot) {
      is_in_one(result, spot)
    }
  }

  [strip] = room_for_a_row(@plate, bounds, row.top, limit) else return []
  edit carving = @carvings.get_or_insert(strip, Carving { spaces: [strip] })
  carving.catch_up(strip, @taken, @plate.gap)
  carving.spaces.filter_map(space => {
    bottom = if space.top == row.top { space.bottom } else { min(space.bottom, row.bottom) }
    rect_between(space.left, space.top, space.right, bottom)
  })
}

fn Carving.catch_up(edit self, strip: Rect, taken: [Rect], gap: Gap) {
  proved require @done <= taken.size and is_left_of(strip, taken[..@done], gap, @spaces)
  claim @done == taken.size and is_left_of(strip, taken, gap, @spaces)

  for i in @done..taken.size {
    invariant is_left_of(strip, taken[..i], gap, @spaces)

    if not are_apart(strip, taken[i], gap) { @spaces = carve(@spaces, taken[i], gap) }
  }

  @done = taken.size
}

spec fn is_clear_in_row(
  plate: Plate,
  taken: [Rect],
  bounds: Rect,
  row: Row,
  limit: Mm,
  space: Rect,
) -> Bool {
  plate.is_free(taken, space)
    and bounds.contains(space)
    and row.top <= space.top
    and space.bottom <= limit
}

// Takes `place` and the gap round it out of the spaces, and returns the largest rectangles that are
// left.
fn carve(spaces: [Rect], place: Rect, gap: Gap) -> List<Rect> {
  claim every part in result { are_apart(part, place, gap) and is_in_one(spaces, part) }
  claim every spot: Rect {
    if are_apart(spot, place, gap) and is_in_one(spaces, spot) { is_in_one(result, spot) }
  }

  var kept = spaces.filter(space => are_apart(space, place, gap))
  near = spaces.filter(space => reaches_gap(space, place, gap))
  parts = near
    .filter(space => not are_apart(space, place, gap))
    .flat_map(space => parts_around(space, place, gap))

  prove every spot: Rect {
    if are_apart(spot, place, gap) and is_in_one(spaces, spot) {
      is_in_one(kept, spot) or is_in_one(parts, spot)
    }
  }

  // A part can only be inside one that's as large, so those go first. That one would reach the gap
  // too, which rules out most of the thousands that scattered pieces can leave.
  var rivals = near.filter(space => are_apart(space, place, gap))
  largest_first = parts.sorted_by(part => -part.area())
  prove every part in largest_first { are_apart(part, place, gap) and is_in_one(spaces, part) }
  for done, part in largest_first {
    invariant every spot: Rect {
      if are_apart(spot, place, gap) and is_in_one(spaces, spot) {
        is_in_one(kept, spot) or is_in_one(largest_first[done..], spot)
      }
    }

    invariant every space in rivals { kept.has(space) }

    if rivals.any(space => space.contains(part)) { continue }
    kept.push(part)
    rivals.push(part)
  }

  kept
}

// Whether `space` overlaps `place` or the gap round it, or touches the gap's outer edge.
fn reaches_gap(space: Rect, place: Rect, gap: Gap) -> Bool {
  place.left <= space.right + gap
    and space.left <= place.right + gap
    and place.top <= space.bottom + gap
    and space.top <= place.bottom + gap
}

// What's left of `space` to the left of `place`, above it, to its right and below it.
fn parts_around(space: Rect, place: Rect, gap: Gap) -> List<Rect> {
  claim every part in result { are_apart(part, place, gap) }
  claim are_apart(space, place, gap) or every part in result { space.contains(part) }
  claim every spot: Rect {
    if space.contains(spot) and are_apart(spot, place, gap) { is_in_one(result, spot) }
  }

  Rect { left, top, right, bottom } = space
  sides = [
    rect_between(left, top, place.left - gap, bottom),
    rect_between(left, top, right, place.top - gap),
    rect_between(place.right + gap, top, right, bottom),
    rect_between(left, place.bottom + gap, right, bottom),
  ]

  sides.filter_map(side => side)
}

// A narrower space is a sliver, which isn't worth listing.
const narrowest_listed: Mm = 10

// The spaces that members are offered, from A on.
pub fn listed_spaces(plate: Plate, taken: [Rect]) -> List<Rect> {
  claim are_the_largest(plate, taken, result)
  claim result.size == 6 or (result.size < 6 and leave_no_room(plate, taken, result))

  largest_spaces(plate, taken, 6)
}

// Each space is the largest that could be listed after those before it.
pub spec fn are_the_largest(plate: Plate, taken: [Rect], listed: [Rect]) -> Bool {
  every i in 0..listed.size {
    could_follow(plate, taken, listed[..i], listed[i]) and every spot: Rect {
      if could_follow(plate, taken, listed[..i], spot) { spot.area() <= listed[i].area() }
    }
  }
}

pub spec fn leave_no_room(plate: Plate, taken: [Rect], listed: [Rect]) -> Bool {
  every spot: Rect { not could_follow(plate, taken, listed, spot) }
}

// There's room for a piece of just that size, which is no sliver, and is clear of what's listed.
pub spec fn could_follow(plate: Plate, taken: [Rect], listed: [Rect], spot: Rect) -> Bool {
  has_room(plate, taken, spot)
    and spot.right - spot.left >= 10
    and spot.bottom - spot.top >= 10
    and every space in listed { are_apart(spot, space, plate.gap) }
}

// Returns up to `count` spaces, largest first. Each is cut back to be clear of those before it, so
// that they can be drawn side by side.
pub fn largest_spaces(plate: Plate, taken: [Rect], count: Size) -> List<Rect> {
  claim every space in result { plate.is_free(taken, space) }
  claim are_the_largest(plate, taken, result)
  claim result.size == count or (result.size < count and leave_no_room(plate, taken, result))

  rows = rows_of(taken, plate.gap)
  var listed = List<Rect>(), survey = Survey(plate, taken)
  var rest = survey.free_spaces(plate.outline()).filter(is_worth_listing)
  while listed.size < count {
    invariant listed.size <= count and are_the_largest(plate, taken, listed)
    invariant every space in rest { could_follow(plate, taken, listed, space) }
    invariant every spot: Rect {
      if could_follow(plate, taken, listed, spot) { is_in_one(rest, spot) }
    }

    largest = rest.min_by(space => (-space.area(), space.top, space.left)) else break
    proof the_largest_beats_every_spot(rest, largest)
    spec earlier = listed
    listed.push(largest)
    prove are_the_largest(plate, taken, listed) by { prove listed[..earlier.size] == earlier }
    rest = cut_all_back(rest, largest, rows, plate.gap)
  }

  listed
}

proof fn the_largest_beats_every_spot(spaces: [Rect], largest: Rect) {
  require every space in spaces { space.area() <= largest.area() }
  claim every spot: Rect {
    if is_in_one(spaces, spot) { spot.area() <= largest.area() }
  }
}

fn is_worth_listing(space: Rect) -> Bool { min(space.width(), space.height()) >= narrowest_listed }

fn cut_all_back(spaces: [Rect], listed: Rect, rows: [Row], gap: Gap) -> List<Rect> {
  proved require are_in_order(rows, gap)
  proved require every space in spaces {
    respects_rows(rows, space, gap) and is_worth_listing(space)
  }

  claim every part in result {
    is_in_one(spaces, part) and is_left_by(listed, rows, gap, part)
  }

  claim every spot: Rect {
    if is_in_one(spaces, spot) and is_left_by(listed, rows, gap, spot) { is_in_one(result, spot) }
  }

  spaces.flat_map(space => cut_back(space, listed, rows, gap))
}

// Returns what's left of `space` on every side of `listed`.
fn cut_back(space: Rect, listed: Rect, rows: [Row], gap: Gap) -> List<Rect> {
  proved require are_in_order(rows, gap)
    and respects_rows(rows, space, gap)
    and is_worth_listing(space)
  claim every part in result { space.contains(part) and is_left_by(listed, rows, gap, part) }
  claim every spot: Rect {
    if space.contains(spot) and is_left_by(listed, rows, gap, spot) { is_in_one(result, spot) }
  }

  if are_apart(space, listed, gap) { return [space] }
  parts = parts_around(space, listed, gap)
  row = rows.first_where(row => row.top == space.top) else return parts.filter(is_worth_listing)
  halves = parts.flat_map(part => split_at_foot(row, part, gap))
  prove every spot: Rect {
    if space.contains(spot) and is_left_by(listed, rows, gap, spot) { is_in_one(halves, spot) }
  } by {
    prove row.admits(spot) or row.bottom + gap <= spot.top
    if parts.first_where(part => part.contains(spot)) is some(part) {
      prove is_in_one(split_at_foot(row, part, gap), spot)
    }
  }

  halves.filter(is_worth_listing)
}

spec fn is_left_by(listed: Rect, rows: [Row], gap: Gap, spot: Rect) -> Bool {
  are_apart(spot, listed, gap) and respects_rows(rows, spot, gap) and is_worth_listing(spot)
}

// Only a piece on its top line may hang out of a row, so a part that starts lower becomes two.
fn split_at_foot(row: Row, part: Rect, gap: Gap) -> List<Rect> {
  claim every spot: Rect {
    if part.contains(spot)
        and row.top <= part.top
        and (row.admits(spot) or row.bottom + gap <= spot.top) {
      is_in_one(result, spot)
    }
  }

  if part.top == row.top { return [part] }
  Rect { left, top, right, bottom } = part
  inside = rect_between(left, top, right, min(bottom, row.bottom))
  under = rect_between(left, max(top, row.bottom + gap), right, bottom)
  [inside, under].filter_map(side => side)
}
