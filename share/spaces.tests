import ./geometry { rect }

const plate = Plate { width: 1000, height: 500, gap: 5 }

test "an empty sheet is one space, and a full one has none" {
  whole = rect(0, 0, 1000, 500)
  expect largest_spaces(plate, [], 5) == [whole]
  expect largest_spaces(plate, [whole], 5).is_empty()
}

test "there's room for a new row, at a row's end and under a short piece" {
  taken = [rect(0, 0, 400, 200), rect(405, 0, 300, 100)]
  (new_row, row_end) = (rect(0, 205, 1000, 295), rect(710, 0, 290, 200))
  expect largest_spaces(plate, taken, 5) == [new_row, row_end, rect(405, 105, 300, 95)]
  expect largest_spaces(plate, taken, 2) == [new_row, row_end]
}

test "the last row can deepen, but one with a row under it can't" {
  first = rect(0, 0, 100, 100)
  var survey = Survey(plate, [first])
  expect survey.free_spaces(plate.outline()).has(rect(105, 0, 895, 500))
  expect largest_spaces(plate, [first, rect(0, 105, 1000, 395)], 5) == [rect(105, 0, 895, 100)]
}

test "withdrawn pieces leave a hole in a row, or room for a whole row" {
  taken = [rect(0, 205, 300, 295), rect(600, 205, 400, 295)]
  expect largest_spaces(plate, taken, 5) == [rect(0, 0, 1000, 200), rect(305, 205, 290, 295)]
}

test "what's left on either side of a larger space is listed" {
  (left, right) = (rect(0, 0, 100, 300), rect(600, 0, 400, 300))
  under_right = rect(600, 305, 400, 195)
  expect listed_spaces(plate, [right]) == [rect(0, 0, 595, 500), under_right]
  expect listed_spaces(plate, [left, right])
    == [rect(105, 0, 490, 500), under_right, rect(0, 305, 100, 195)]
}

test "six spaces are listed, if there are more" {
  taken = List.filled_by(8, i => rect(0, Mm(60 * i), 1000, 10))
  expect largest_spaces(plate, taken, 9).size == 8
  expect listed_spaces(plate, taken) == largest_spaces(plate, taken, 9)[..6]
}

test "a sliver isn't listed" {
  expect largest_spaces(plate, [rect(0, 0, 985, 500)], 5) == [rect(990, 0, 10, 500)]
  expect largest_spaces(plate, [rect(0, 0, 985.1, 500)], 5).is_empty()
}
