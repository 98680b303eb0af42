import ./crops { CropName }
import ./plants { Plant }
import ./plots { Weeds }
import ./samples { radish, seedling }

test "the map shows crops, weeds and owners, a terrace at a time" {
  owners: List<Text> = ["ann", "bob", "cat", "dan"]
  var plots = owners.map(owner => Plot(owner))
  plots[0].plant(1, seedling("ann", radish))
  plots[0].squares[1].weeds = Weeds { height: 1 }
  plots[2].squares[15].weeds = Weeds { height: 4 }
  plots[3].plant(4, Plant { ..seedling("dan", radish), crop_name: "x", age: 2 })
  expect draw(plots, owners).trim_suffix(legend) == """
    +----------------+----------------+----------------+
    | ..  sa, ..  .. | ..  ..  ..  .. | ..  ..  ..  .. |  0: ann
    | ..  ..  ..  .. | ..  ..  ..  .. | ..  ..  ..  .. |  1: bob
    | ..  ..  ..  .. | ..  ..  ..  .. | ..  ..  ..  .. |  2: cat
    | ..  ..  ..  .. | ..  ..  ..  .. | ..  ..  ..  ..*|
    +----------------+----------------+----------------+
    | ..  ..  ..  .. |  3: dan
    | X   ..  ..  .. |
    | ..  ..  ..  .. |
    | ..  ..  ..  .. |
    +----------------+

    """
}

expect draw([], []) == legend

// Draws a square whose plant is growing, and one whose plant is ripe.
fn growing_and_ripe(crop_name: Str) -> (Text, Text) {
  growing = Plant { ..seedling("ann", radish), crop_name }
  (
    draw_square(Square { plant: growing }),
    draw_square(Square { plant: Plant { ..growing, age: 2 } }),
  )
}

test growing_and_ripe {
  "kale"      => ("ka ", "KA ")
  "3-sisters" => ("si ", "SI ")
  "a-frame"   => ("af ", "AF ")
  "42"        => ("x  ", "X  ")
}

test "any crop looks different when it's ripe, and fits in its square" (name: CropName) {
  (growing, ripe) = growing_and_ripe(name)
  bare = draw_square(Square {})
  expect growing != ripe and growing != bare and ripe != bare
  expect growing.size == bare.size and ripe.size == bare.size
}
