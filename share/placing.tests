import ./geometry { rect }
import ./measures { Price }
import ./rows { Row, plain_rows }
import ./shares { cost_of }
import ./spaces { largest_spaces }
import ./terms { Terms }

const plate = Plate { width: 1000, height: 500, gap: 5 }

pub fn blanks(quantity: Quantity, width: Length, height: Length, may_turn: Bool = false) -> Wanted {
  Wanted { blank: Blank { width, height, may_turn }, quantity }
}

test "pieces fill a row from the left, and then start the next" {
  expect find_places(plate, [], blanks(4, 330, 100)) == [
    rect(0, 0, 330, 100), rect(335, 0, 330, 100), rect(670, 0, 330, 100), rect(0, 105, 330, 100),
  ]
  expect find_places(plate, [], blanks(3, 330.1, 100))[2] == rect(0, 105, 330.1, 100)
}

test "a small part goes in a gap before it starts a row" {
  taken = [rect(0, 0, 600, 200), rect(605, 0, 395, 100)]
  expect find_places(plate, taken, blanks(1, 200, 95)) == [rect(605, 105, 200, 95)]
  expect find_places(plate, taken, blanks(1, 200, 96)) == [rect(0, 205, 200, 96)]
}

test "a piece is turned only if it may be, and only if that helps" {
  expect find_places(plate, [], blanks(1, 100, 600)).is_empty()
  expect find_places(plate, [], blanks(1, 100, 600, may_turn: true)) == [rect(0, 0, 600, 100)]
  expect find_places(plate, [rect(0, 0, 400, 300)], blanks(1, 100, 200, may_turn: true))
    == [rect(405, 0, 100, 200)]
}

test "pieces all lie one way if more fit like that" {
  expect find_places(plate, [], blanks(3, 500, 330, may_turn: true))
    == [rect(0, 0, 330, 500), rect(335, 0, 330, 500), rect(670, 0, 330, 500)]
}

test "turned pieces follow those that all lie one way, with or without a chosen space" {
  (taken, anywhere) = ([rect(0, 0, 1000, 100)], blanks(8, 135, 255, may_turn: true))
  upright = find_places(plate, taken, blanks(8, 135, 255))
  expect upright.size == 7
  for wanted in [anywhere, Wanted { ..anywhere, within: rect(0, 105, 1000, 395) }] {
    expect find_places(plate, taken, wanted) == upright + [rect(0, 365, 255, 135)]
  }
}

test "the first listed space that takes every piece gets the order" {
  // Space A is too narrow. B and C are each under a short row, which one piece would deepen.
  square = Plate { ..plate, height: 1000 }
  taken = [
    rect(0, 0, 600, 20), rect(0, 130, 1000, 10), rect(0, 145, 600, 20), rect(0, 277, 695, 723),
  ]
  expect listed_spaces(square, taken)[..3]
    == [rect(700, 277, 300, 723), rect(0, 170, 1000, 102), rect(0, 25, 1000, 100)]
  expect find_places(square, taken, blanks(2, 330, 100))
    == [rect(605, 0, 330, 100), rect(605, 145, 330, 100)]
  expect find_places(square, taken, blanks(3, 330, 100))
    == [rect(0, 170, 330, 100), rect(335, 170, 330, 100), rect(670, 170, 330, 100)]

  // One order isn't split between listed spaces, though B and C would hold six.
  expect find_places(square, taken, blanks(6, 330, 100)).size == 3
}

test "an order for a chosen space goes there or nowhere" {
  taken = [rect(0, 0, 400, 200)]
  in_new_row = Wanted { ..blanks(1, 100, 100), within: rect(0, 205, 1000, 295) }
  expect find_places(plate, taken, in_new_row) == [rect(0, 205, 100, 100)]
  expect find_places(plate, taken, Wanted { ..in_new_row, within: rect(0, 0, 400, 200) }).is_empty()
}

test "a chosen space needn't be listed, but the edge and the rows still hold in it" {
  one = blanks(1, 100, 100)
  expect find_places(plate, [], Wanted { ..one, within: rect(300, 200, 200, 200) })
    == [rect(300, 200, 100, 100)]
  expect find_places(plate, [], Wanted { ..one, within: rect(900.1, 0, 200, 200) }).is_empty()

  // These start below the row's top line, so a piece can't deepen the row.
  taken = [rect(0, 0, 400, 200)]
  expect find_places(plate, taken, Wanted { ..one, within: rect(500, 100, 200, 400) })
    == [rect(500, 100, 100, 100)]
  expect find_places(plate, taken, Wanted { ..one, within: rect(500, 100.1, 200, 400) })
    == [rect(500, 205, 100, 100)]
}

// ## On generated sheets
// These are small and in whole millimeters, so that exact fits are common and every place can be
// tried.

type Side = Int where 1 <= it <= 40
type Few = Int where 0 <= it <= 3
type Edge = Int where 0 <= it <= 60

// A space that was never listed. It may cover pieces, or run off the sheet.
data Area { left: Edge, top: Edge, width: Edge, height: Edge }

type Step =
  | order(width: Side, height: Side, more: Few, may_turn: Bool)
  | order_in(area: Area, width: Side, height: Side)
  | withdraw(u8)

fn Area.space(self) -> Rect { rect(Mm(@left), Mm(@top), Mm(@width + 30), Mm(@height + 30)) }

fn small_plate(gap: Few) -> Plate { Plate { width: 90, height: 70, gap: Mm(gap) } }

fn after_steps(small: Plate, steps: [Step]) -> List<Rect> {
  var taken = List<Rect>()
  for step in steps {
    match step {
      :order(width, height, more, may_turn) =>
        taken.append(find_places(small, taken, blanks(more + 1, Mm(width), Mm(height), may_turn)))
      :order_in(area, width, height) => {
        wanted = Wanted { ..blanks(1, Mm(width), Mm(height)), within: area.space() }
        taken.append(find_places(small, taken, wanted))
      }
      :withdraw(which) => if not taken.is_empty() { _ = taken.remove(Int(which) % taken.size) }
    }
  }

  taken
}

test "every listed space can be ordered at its full size" (gap: Few, steps: List<Step>) {
  small = small_plate(gap)
  taken = after_steps(small, steps)
  listed = largest_spaces(small, taken, 6)
  for i, space in listed {
    wanted = Wanted { ..blanks(1, space.width(), space.height()), within: space }
    expect find_places(small, taken, wanted) == [space]
    expect listed[..i].all(earlier => earlier.area() >= space.area())
    expect small.is_free(listed[..i], space)
  }
}

// A slow model of the rule about rows. A piece touches at most one row, and either starts on its
// top line or stays inside it.
fn keeps_to_rows(rows: [Row], place: Rect, gap: Mm) -> Bool {
  touched = rows.filter(row => place.top < row.bottom + gap and row.top < place.bottom + gap)
  match touched {
    [] => true
    [row] => place.top == row.top or (row.top < place.top and place.bottom <= row.bottom)
    else => false
  }
}

// A slow model of the next space to list, which tries every top and bottom. It returns the most
// square millimeters that a piece of at least 10 × 10 could have, or 0 if none would fit.
fn most_room(small: Plate, taken: [Rect], listed: [Rect]) -> Int {
  (rows, gap) = (plain_rows(taken, small.gap), small.gap)
  var most = 0
  for top in 0..=60 {
    for bottom in top + 10..=70 {
      band = rect(0, Mm(top), 90, Mm(bottom - top))
      if not keeps_to_rows(rows, band, gap) { continue }
      in_the_way =
        (taken + listed).filter(it => it.top < band.bottom + gap and band.top < it.bottom + gap)
      for left in in_the_way.map(it => it.right + gap) + [Mm(0)] {
        right =
          in_the_way.filter(it => left < it.right + gap).map(it => it.left - gap).min() else 90
        width = (right - left).units / 10
        if width >= 10 { most = max(most, width * (bottom - top)) }
      }
    }
  }

  most
}

test "each listed space is the largest that's clear of those before it, and none is left out" (
  gap: Few,
  steps: List<Step>,
) {
  small = small_plate(gap)
  taken = after_steps(small, steps)
  listed = listed_spaces(small, taken)
  for i, space in listed {
    expect space.area() == 100 * most_room(small, taken, listed[..i])
  }

  expect listed.size == 6 or most_room(small, taken, listed) == 0
}

test "a piece keeps to the rows, and is refused only if no place would" (
  gap: Few,
  steps: List<Step>,
  width: Side,
  height: Side,
) {
  small = small_plate(gap)
  taken = after_steps(small, steps)
  rows = plain_rows(taken, small.gap)
  if find_places(small, taken, blanks(1, Mm(width), Mm(height))) is [place] {
    expect keeps_to_rows(rows, place, small.gap)
    return
  }

  for left in 0..90 {
    for top in 0..70 {
      tried = rect(Mm(left), Mm(top), Mm(width), Mm(height))
      expect not (small.is_free(taken, tried) and keeps_to_rows(rows, tried, small.gap))
    }
  }
}

// A slow model of a chosen space, which tries every position in reading order. For one size, the
// first that's allowed also uses the least of the sheet's height.
fn first_place_in(space: Rect, small: Plate, taken: [Rect], width: Mm, height: Mm) -> Rect? {
  rows = plain_rows(taken, small.gap)
  for top in 0..70 {
    for left in 0..90 {
      tried = rect(Mm(left), Mm(top), width, height)
      if space.contains(tried)
          and small.is_free(taken, tried)
          and keeps_to_rows(rows, tried, small.gap) {
        return tried
      }
    }
  }

  none
}

test "each piece goes to the best place in a chosen space, however the sheet has changed since" (
  gap: Few,
  before: List<Step>,
  since: List<Step>,
  unlisted: Area,
  width: Side,
  height: Side,
) {
  small = small_plate(gap)
  taken = after_steps(small, before + since)
  for space in largest_spaces(small, after_steps(small, before), 2) + [unlisted.space()] {
    var expected = List<Rect>()
    for _ in 0..4 {
      expected.push(
        first_place_in(space, small, taken + expected, Mm(width), Mm(height)) else break
      )
    }

    wanted = Wanted { ..blanks(4, Mm(width), Mm(height)), within: space }
    expect find_places(small, taken, wanted) == expected
  }
}

test "an order is refused only if every listed space would refuse it, and says how many it'd take" (
  gap: Few,
  steps: List<Step>,
  width: Side,
  height: Side,
  may_turn: Bool,
) {
  small = small_plate(gap)
  taken = after_steps(small, steps.first_items(3))
  for quantity in 1..=12 {
    wanted = blanks(quantity, Mm(width + 10), Mm(height + 10), may_turn)
    fitting = find_places(small, taken, wanted).size
    for space in largest_spaces(small, taken, 6) {
      expect find_places(small, taken, Wanted { ..wanted, within: space }).size <= fitting
    }

    if 0 < fitting < quantity {
      expect find_places(small, taken, Wanted { ..wanted, quantity: fitting }).size == fitting
    }
  }
}

test "letting pieces turn never fits fewer" (steps: List<Step>, width: Side, height: Side) {
  small = small_plate(2)
  taken = after_steps(small, steps)
  fixed = find_places(small, taken, blanks(8, Mm(width), Mm(height)))
  expect find_places(small, taken, blanks(8, Mm(width), Mm(height), true)).size >= fixed.size
}

test "members together never pay more than the sheet costs" (steps: List<Step>, price: Price) {
  whole = Terms { metal: "Tin", plate: small_plate(0), price, target: 50 }
  expect after_steps(whole.plate, steps).sum(place => cost_of(whole, place.area(), 1)) <= price
}
