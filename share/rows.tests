import ./geometry { rect }

expect rows_of([], 5).is_empty()

test "pieces share a row unless a whole gap's width runs between them" {
  (tall, short, tucked) = (rect(0, 0, 50, 100), rect(55, 0, 50, 40), rect(55, 45, 50, 40))
  expect rows_of([tucked, rect(0, 105, 50, 20), tall, short], 5)
    == [Row { top: 0, bottom: 100 }, Row { top: 105, bottom: 125 }]
  expect rows_of([tall, rect(200, 104.9, 50, 20)], 5) == [Row { top: 0, bottom: 124.9 }]
}

// A slow model, which shares nothing with rows_of. Each piece begins as a row of its own, and any
// two that a cut couldn't pass between become one.
pub fn plain_rows(places: [Rect], gap: Mm) -> List<Row> {
  var rows = List<Row>()
  for place in places {
    var joined = Row { top: place.top, bottom: place.bottom }
    while rows.find_where(row => row.top < joined.bottom + gap and joined.top < row.bottom + gap)
        is some(at) {
      near = rows.remove(at)
      joined = Row { top: min(joined.top, near.top), bottom: max(joined.bottom, near.bottom) }
    }

    rows.push(joined)
  }

  rows.sorted_by(row => row.top)
}

// These are in half millimeters, and so few that rows are often exactly the gap apart.
type Halves = Int where 0 <= it <= 60
type Short = Int where 0 <= it <= 6

test "the rows are those that the slow model finds" (pieces: List<(Halves, Short)>, halves: Short) {
  places = pieces.map(((top, height)) => rect(0, Mm.units(5 * top), 1, Mm.units(5 * height + 5)))
  gap = Mm.units(5 * halves)
  expect rows_of(places, gap) == plain_rows(places, gap)
}
