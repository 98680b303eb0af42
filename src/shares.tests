expect divide(10, [2, 3], 0) == [2, 3]
expect divide(3, [2, 4], 5) == [1, 2]
expect divide(0, [2, 0], 1) == [0, 0]
expect divide(5, [], 0) == []

test "one unit between equals goes to each in turn" {
  expect List.filled_by(3, roll => divide(1, [1, 1, 1], roll)) == [[0, 0, 1], [0, 1, 0], [1, 0, 0]]
}

type Few = Int where 0 <= it <= 9

test "over all rolls, everyone gets their exact proportion" (available: Few, few: [Few; 4]) {
  asks: List<Size> = few.map(ask => Size(ask))
  outcomes = List.filled_by(asks.sum(), roll => divide(available, asks, roll))
  for at, ask in asks {
    expect outcomes.sum(shares => shares[at]) == min(available, asks.sum()) * ask
  }
}
