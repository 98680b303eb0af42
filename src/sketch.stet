// A map of the garden in plain text.
import ./hillside { plot_side, plots_across }
import ./plots { Plot, Square, seeding_height }

const legend =
  "A crop shows as its first two letters, or x if it has none, in capitals once it's ripe.\n"
    + "Weeds show as , and then as * once they cast seed. Water runs down the page.\n"

// `owners` has a name for each plot.
pub fn draw(plots: [Plot], owners: [Text]) -> Text {
  var page = ""
  for first in 0..plots.size by plots_across {
    terrace = plots[first..min(first + plots_across, plots.size)]
    if first == 0 { page.add(fence(terrace.size)) }
    for row in 0..plot_side {
      for plot in terrace {
        squares = plot.squares[row * plot_side..(row + 1) * plot_side]
        page.add("| {squares.map(square => draw_square(square)).join(" ")}")
      }

      page.add(if row < terrace.size { "|  {first + row}: {owners[first + row]}\n" } else { "|\n" })
    }

    page.add(fence(terrace.size))
  }

  page + legend
}

fn fence(plot_count: Size) -> Text { "+{"-".repeat(4 * plot_side)}".repeat(plot_count) + "+\n" }

fn draw_square(square: Square) -> Text {
  weeds = match square.weed_height() {
    0 => " "
    plots.seeding_height => "*"
    else => ","
  }

  plant = square.plant else return "..{weeds}"
  letters = first_letters(plant.crop_name).pad_end(2)
  "{if plant.is_ripe() { letters.upper_ascii() } else { letters }}{weeds}"
}

// A name may also have digits and -, but those have no capitals.
fn first_letters(crop_name: Str) -> Text {
  letters = crop_name.bytes.filter(byte => byte.is_letter())
  if letters.is_empty() { "x" } else { letters.first_items(2).utf8_lossy() }
}
