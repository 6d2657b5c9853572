// A row is a strip across the whole sheet, which comes off in one straight cut. Rows aren't saved,
// but worked out from the pieces, so one shrinks or goes when its pieces are withdrawn.
import ./geometry { Offset, Rect }
import ./measures { Gap, Mm }

// From the top of a row's highest piece to the bottom of its lowest.
pub data Row { top: Offset, bottom: Offset }

pub fn Row.holds(self, place: Rect) -> Bool { @top <= place.top and place.bottom <= @bottom }

// A piece starts a row of its own, joins one along its top line, or stays inside one.
pub spec fn respects_rows(rows: [Row], place: Rect, gap: Gap) -> Bool {
  every row in rows {
    place.bottom + gap <= row.top or row.bottom + gap <= place.top or row.admits(place)
  }
}

pub spec fn Row.admits(self, place: Rect) -> Bool { place.top == @top or @holds(place) }

// Whether a straight cut across the sheet, from `line` down to the gap below it, misses every
// piece.
pub fn can_cut_at(places: [Rect], gap: Gap, line: Mm) -> Bool {
  places.all(place => place.bottom <= line or line <= place.top - gap)
}

// Each row comes off along its top line. This is true if every such cut that could be made `before`
// can still be made `after`, so no two rows have run together. It doesn't rest on rows_of.
pub fn keeps_rows_apart(before: [Rect], after: [Rect], gap: Gap) -> Bool {
  before.all(place => {
    line = place.top - gap
    not can_cut_at(before, gap, line) or can_cut_at(after, gap, line)
  })
}

// Returns the rows from the top down.
pub fn rows_of(places: [Rect], gap: Gap) -> List<Row> {
  claim every place in places { result.any(row => row.holds(place)) }
  claim are_in_order(result, gap)

  // No row could be shallower, or be cut in two.
  claim every row in result { is_tight(places, gap, row) }

  var rows = List<Row>()
  from_the_top = places.sorted_by(place => place.top)
  for done, place in from_the_top {
    invariant every i in 0..done { rows.any(row => row.holds(from_the_top[i])) }
    invariant every i in done..from_the_top.size { rows.all(row => row.top <= from_the_top[i].top) }
    invariant every row in rows { is_tight(places, gap, row) }

    if rows.last() is some(row) and place.top < row.bottom + gap {
      rows[rows.size - 1].bottom = max(row.bottom, place.bottom)
    } else {
      rows.push(Row { top: place.top, bottom: place.bottom })
    }
  }

  rows
}

pub spec fn are_in_order(rows: [Row], gap: Gap) -> Bool {
  every i in 0..rows.size {
    rows[i].top < rows[i].bottom and every j in 0..i { rows[j].bottom + gap <= rows[i].top }
  }
}

spec fn is_tight(places: [Rect], gap: Gap, row: Row) -> Bool {
  places.any(place => place.top == row.top)
    and places.any(place => place.bottom == row.bottom)
    and every line: Mm {
      if row.top < line < row.bottom { not can_cut_at(places, gap, line) }
    }
}

// Pieces that each keep to the rows when their turn comes never run two rows together.
pub proof fn respecting_rows_keeps_them_apart(before: [Rect], after: [Rect], gap: Gap) {
  require before.size <= after.size and after[..before.size] == before
  require every i in before.size..after.size {
    respects_rows(rows_of(after[..i], gap), after[i], gap)
  }

  claim keeps_rows_apart(before, after, gap)

  if after.size > before.size {
    earlier = after[..after.size - 1]
    respecting_rows_keeps_them_apart(before, earlier, gap)
    prove every place in before {
      if can_cut_at(earlier, gap, place.top - gap) {
        rows_of(earlier, gap).any(row => row.top == place.top)
      }
    }
  }
}
