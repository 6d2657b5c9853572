import ./geometry { rect }

expect rows_of([], 5).is_empty()

test "pieces share a row unless a whole gap's width runs between them" {
  (tall, short, tucked) = (rect(0, 0, 50, 100), rect(55, 0, 50, 40), rect(55, 45, 50, 40))
  expect rows_of([tucked, rect(0, 105, 50, 20), tall, short], 5)
    == [Row { top: 0, bottom: 100 }, Row { top: 105, bottom: 125 }]
  expect rows_of([tall, rect(200, 104.9, 50, 20)], 5) == [Row { top: 0, bottom: 124.9 }]
}
