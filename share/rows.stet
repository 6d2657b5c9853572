// A row is a strip across the whole sheet, which comes off in one straight cut. Rows aren't saved,
// but worked out from the pieces, so one shrinks or goes when its pieces are withdrawn.
import ./geometry { Offset, Rect }
import ./measures { Gap }

// From the top of a row's highest piece to the bottom of its lowest.
pub data Row { top: Offset, bottom: Offset }

// Returns the rows from the top down.
pub fn rows_of(places: [Rect], gap: Gap) -> List<Row> {
  var rows = List<Row>()
  for place in places.sorted_by(place => place.top) {
    if rows.last() is some(row) and place.top < row.bottom + gap {
      rows[rows.size - 1].bottom = max(row.bottom, place.bottom)
    } else {
      rows.push(Row { top: place.top, bottom: place.bottom })
    }
  }

  rows
}
