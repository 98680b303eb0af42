// The lie of the land. Plots are numbered left to right, and then down the hill, and so are the
// squares within a plot. A *spot* numbers a square within the whole garden, one plot after another.

pub const plots_across = 3
pub const max_plots = 120
pub const plot_side = 4
pub const squares_per_plot = plot_side * plot_side

pub type PlotNumber = Int where 0 <= it < max_plots
pub type SquareNumber = Int where 0 <= it < squares_per_plot

// What gardeners call a square: its column, and then its row. Row 1 is the furthest uphill.
pub type SquareName = a1 | b1 | c1 | d1 | a2 | b2 | c2 | d2 | a3 | b3 | c3 | d3 | a4 | b4 | c4 | d4

pub fn name_of(square: SquareNumber) -> SquareName { SquareName.all[square] }

pub fn spot_of(plot: PlotNumber, square: SquareNumber) -> Size { plot * squares_per_plot + square }
pub fn plot_of(spot: Size) -> PlotNumber { spot / squares_per_plot }

// Counted in squares from the top left of the garden, so a higher row is further downhill.
data Position { column: Int, row: Int }

// For claims. A plot has 16 spots in 4 rows, and a terrace has 3 plots.
spec fn column_of(spot: Int) -> Int { spot / 16 % 3 * 4 + spot % 4 }
spec fn row_of(spot: Int) -> Int { spot / 48 * 4 + spot % 16 / 4 }

pub spec fn steps_between(one: Int, other: Int) -> Int {
  (column_of(one) - column_of(other)).abs() + (row_of(one) - row_of(other)).abs()
}

fn position_of(spot: Size) -> Position {
  claim result.column == column_of(spot) and result.row == row_of(spot)

  (plot, square) = (plot_of(spot), spot % squares_per_plot)
  Position {
    column: plot % plots_across * plot_side + square % plot_side,
    row: plot / plots_across * plot_side + square / plot_side,
  }
}

// Returns none outside a garden that has `spot_count` squares.
pub fn spot_at(column: Int, row: Int, spot_count: Size) -> Size? {
  claim every spot: Size {
    (result == spot) == (spot < spot_count and column_of(spot) == column and row_of(spot) == row)
  }

  if not 0 <= column < plots_across * plot_side or row < 0 { return none }
  plot = row / plot_side * plots_across + column / plot_side
  spot = plot * squares_per_plot + row % plot_side * plot_side + column % plot_side
  if spot < spot_count { spot } else { none }
}

pub fn uphill_of(spot: Size, spot_count: Size) -> Size? {
  here = position_of(spot)
  spot_at(here.column, here.row - 1, spot_count)
}

// Whether `other` is in the column of `spot`, on the next terrace up.
pub spec fn is_in_column_above(spot: Int, other: Int) -> Bool {
  column_of(other) == column_of(spot) and other / 48 == spot / 48 - 1
}

// Returns the spots of the same column in the plot directly above. The top terrace has none.
pub fn column_above(spot: Size) -> List<Size> {
  claim every other: Size {
    result.count_of(other) == if is_in_column_above(spot, other) { 1 } else { 0 }
  }

  plot = PlotNumber.of(plot_of(spot) - plots_across) else return []
  List.filled_by(plot_side, row => spot_of(plot, row * plot_side + spot % plot_side))
}

// Returns the spots that are at most `steps` steps up, down or sideways, whatever fences are in the
// way. That includes `spot` itself.
pub fn within(steps: Size, spot: Size, spot_count: Size) -> List<Size> {
  claim every other: Size {
    result.has(other) == (other < spot_count and steps_between(spot, other) <= steps)
  }

  here = position_of(spot)
  var spots = List<Size>()
  for down in -steps..=steps {
    sideways = steps - down.abs()
    for across in -sideways..=sideways {
      invariant every other: Size {
        spots.has(other)
          == (other < spot_count
            and steps_between(spot, other) <= steps
            and (row_of(other) < here.row + down
              or (row_of(other) == here.row + down and column_of(other) < here.column + across)))
      }

      if spot_at(here.column + across, here.row + down, spot_count) is some(found) {
        spots.push(found)
      }
    }
  }

  spots
}
