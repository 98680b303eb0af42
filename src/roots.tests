import ./hillside { SquareNumber }
import ./plots { Nutrient }
import ./crops { Appetite, Reach }

const some_day = Luck { seed: 1, day: 1 }

fn soil(levels: [Nutrient]) -> List<Square> { levels.map(nutrient => Square { nutrient }) }

fn hungry(spot: Size, nutrient: Size, reach: [Size]) -> Roots {
  Roots { feeder: :crop("ann", "kale"), spot, reach: copy reach, water: 0, nutrient }
}

test "roots draw most from the richest soil" {
  var ground = soil([10, 20, 0])
  expect draw(edit ground, :nutrient, [hungry(0, 6, [0, 1, 2])], some_day).totals == [6]
  expect ground == soil([8, 16, 0])
}

test "a square that runs short is shared in proportion" {
  var ground = soil([0, 6, 0])
  roots = [hungry(0, 6, [0, 1]), hungry(2, 3, [1, 2])]
  expect draw(edit ground, :nutrient, roots, some_day).totals == [4, 2]
  expect ground == soil([0, 0, 0])
}

test "a last unit goes to one of two equals, and to each about as often" {
  var first_wins = 0
  for day in 0..200 {
    var ground = soil([0, 1, 0])
    roots = [hungry(0, 1, [0, 1]), hungry(2, 1, [1, 2])]
    totals = draw(edit ground, :nutrient, roots, Luck { seed: 1, day }).totals
    expect totals.sum() == 1
    first_wins += totals[0]
  }

  expect 80 <= first_wins <= 120
}

type Lean = Int where 0 <= it <= 5

test "roots take only what they need, from where they reach" (
  levels: [Lean; 16],
  plants: List<(SquareNumber, Appetite, Reach)>,
  seed: Int,
) {
  var ground = soil(levels.map(level => Nutrient(level)))
  roots = plants.map(((spot, need, reach)) => hungry(spot, need, hillside.within(reach, spot, 16)))
  uptake = draw(edit ground, :nutrient, roots, Luck { seed, day: 1 })
  for by, these in roots {
    var got = 0
    for spot in these.reach {
      got += uptake.draws[spot].sum(it => if it.by == by { it.units } else { 0 })
    }

    expect uptake.totals[by] == got and got <= these.nutrient
  }

  // A plant that's alone gets all it needs, if that's there to be had.
  if roots is [alone] {
    expect uptake.totals[0] == min(alone.nutrient, alone.reach.sum(spot => Int(levels[spot])))
  }

  expect ground.all(square => square.water == 12)
}

test "a rich square feeds only the roots that reach it, wherever they are in the list" {
  var ground = soil([0, 0, 9])
  uptake = draw(edit ground, :nutrient, [hungry(0, 4, [0, 1]), hungry(2, 5, [1, 2])], some_day)
  expect uptake.totals == [0, 5] and uptake.draws == [[], [], [Draw { by: 1, units: 5 }]]
}
