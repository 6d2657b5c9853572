pub fn rect(left: Mm, top: Mm, width: Mm, height: Mm) -> Rect {
  rect_between(left, top, left + width, top + height) else panic("that's not a rectangle")
}

test "pieces may be exactly the gap apart, but not a tenth closer" {
  middle = rect(100, 100, 50, 50)
  clear = each(rect(153, 100, 9, 9), rect(88, 100, 9, 9), rect(100, 153, 9, 9), rect(100, 88, 9, 9))
  expect are_apart(middle, clear, 3)
  expect not are_apart(middle, clear, 3.1)
}

test "with no gap, pieces may touch but not overlap" {
  expect are_apart(rect(0, 0, 10, 10), rect(10, 0, 10, 10), 0)
  expect not are_apart(rect(0, 0, 10, 10), rect(9.9, 9.9, 10, 10), 0)
  expect not are_apart(rect(0, 0, 10, 10), rect(2, 2, 1, 1), 0)
}

test "a piece may reach the edge, but not cross it" {
  plate = Plate { width: 200, height: 100, gap: 5 }
  expect plate.holds(rect(0, 0, 200, 100))
  expect not plate.holds(each(rect(0.1, 0, 200, 100), rect(0, 0.1, 200, 100)))
}

test "a blank lies on its side only if it may turn" {
  fixed = Blank { width: 30, height: 20, may_turn: false }
  free = Blank { ..fixed, may_turn: true }
  expect fixed.is_cut_by(rect(5, 5, 30, 20)) and free.is_cut_by(rect(5, 5, 30, 20))
  expect not fixed.is_cut_by(rect(5, 5, 20, 30)) and free.is_cut_by(rect(5, 5, 20, 30))
  expect not free.is_cut_by(each(rect(5, 5, 30, 30), rect(5, 5, 20, 20), rect(5, 5, 60, 10)))
}
