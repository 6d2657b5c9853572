import ./geometry { Plate, rect }

const brass = Terms {
  metal: "Brass",
  plate: Plate { width: 300, height: 100, gap: 2 },
  price: 50,
  target: 50,
}

test "a third of a sheet is 33.3% of it, and costs a third, rounded down" {
  third = area_of([rect(0, 0, 100, 60), rect(150, 0, 40, 100)])
  expect share_of(brass, third) == 33.3 and cost_of(brass, third, 2) == 16.66
  expect cost_of(brass, brass.plate.area(), 1) == 50
}

test "a sheet is worth buying at exactly its target, and not a sliver below" {
  expect is_worth_buying(brass, area_of([rect(0, 0, 150, 100)]))
  almost = area_of([rect(0, 0, 149.9, 100)])
  expect not is_worth_buying(brass, almost) and share_of(brass, almost) == 49.9
}

test "the largest and dearest sheet doesn't overflow" {
  vast = Terms { ..brass, plate: Plate { width: 10_000, height: 10_000, gap: 0 }, price: 100_000 }
  expect cost_of(vast, vast.plate.area(), 1) == 100_000 and share_of(vast, vast.plate.area()) == 100
  expect cost_of(Terms { ..vast, fee: 100 }, vast.plate.area(), 50) == 105_000
}
