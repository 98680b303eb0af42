const six_plots = 6 * squares_per_plot

test "every spot is found at its own position" {
  spot_count = max_plots * squares_per_plot
  for spot in 0..spot_count {
    here = position_of(spot)
    expect spot_at(here.column, here.row, spot_count) == spot
  }
}

test "uphill leads over the fence, and ends at the top" {
  expect uphill_of(spot_of(4, 6), six_plots) == spot_of(4, 2)
  expect uphill_of(spot_of(4, 2), six_plots) == spot_of(1, 14)
  expect uphill_of(spot_of(1, 2), six_plots) is none
}

test "the column above is in the next plot up, and in no other" {
  expect column_above(spot_of(7, each(2, 14))) == [2, 6, 10, 14].map(square => spot_of(4, square))
  expect column_above(spot_of(2, 15)).is_empty()
}

test "a step from a corner leads into two other plots" {
  expect within(1, spot_of(0, 15), six_plots)
    == [spot_of(0, 11), spot_of(0, 14), spot_of(0, 15), spot_of(1, 12), spot_of(3, 3)]
  expect within(0, 7, six_plots) == [7]
  expect within(2, spot_of(1, 15), six_plots).size == 13
}

test "no step wraps around an edge, or leads to a plot that isn't there" {
  expect within(1, spot_of(2, 3), six_plots) == [spot_of(2, 2), spot_of(2, 3), spot_of(2, 7)]
  expect within(1, 15, squares_per_plot) == [11, 14, 15]
}

test "no spot is listed twice" {
  spot_count = max_plots * squares_per_plot
  for spot in 0..spot_count {
    spots = within(2, spot, spot_count)
    expect Set.of(spots).size == spots.size
  }
}
