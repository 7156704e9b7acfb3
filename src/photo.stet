// One picture of the booth. It pastes down every cousin, seen or not, from the back row to the
// front, and the paper does the hiding. Only the party hat is left off if its wearer isn't seen.
import markup
import ./figures
import ./hat
import ./rules { Booth, Cousin, Lane, Seat }
import ./shapes

pub const width = 340
pub const height = 520

// A hole only shades the jumper of a taller cousin behind it, since holes hide nobody.
const shade_on_jumper = 0.78

pub fn curtain(across: Int, down: Int) -> Html {
  var pleats = ""
  for x in 6..across by 34 {
    lean = x * 7 % 9 - 4
    pleats.add("M{x} 0h13L{x + 15 + lean} {down}h-17Z")
  }

  """
    <rect width="{across}" height="{down}" fill="#a9d3cf"/>
    <path d="{pleats}" transform="translate(2)" fill="#84b5b3"/>
    <path d="{pleats}" fill="#bbdfd9"/>
    """
}

fn on_floor(cousin: Cousin, figure: Html) -> Html {
  // The feet are just out of the picture, so that a hole has no edge along the bottom.
  "<g transform='translate(0 {height + 3 - shapes.height(cousin)})'>{figure}</g>"
}

fn lane(booth: Booth, side: Lane, birthday: Cousin?) -> Html {
  seats = rules.seats_in(side)
  var layers = List<Html>()

  // Tallest first, so that a smaller hole shows inside a larger.
  holes = seats
    .filter(seat => not booth.seats[seat].is_solid())
    .sorted_by(seat => -Int(booth.seats[seat].cousin))

  // The curtain is cut before anyone is pasted on it.
  for seat in holes {
    cousin = booth.seats[seat].cousin
    layers.push(on_floor(cousin, figures.gap(cousin, is_lit(booth, seat), 1.0)))
  }

  for seat in reverse seats {
    sitter = booth.seats[seat]
    if not sitter.is_solid() {
      layers.push(on_floor(sitter.cousin, figures.cut_edge(sitter.cousin, is_lit(booth, seat))))
      continue
    }

    layers.push(on_floor(sitter.cousin, figures.solid(sitter)))
    if hat.pose_at(booth, seat, birthday) is some(pose) {
      layers.push(on_floor(sitter.cousin, hat.draw(pose)))
    }

    for hole in holes {
      cousin = booth.seats[hole].cousin
      if not sitter.cousin.is_taller_than(cousin) { continue }
      mark = if hole < seat {
        figures.gap(cousin, is_lit(booth, hole), shade_on_jumper)
      } else {
        figures.dent(cousin)
      }

      layers.push(on_floor(cousin, mark))
    }
  }

  Html.join(layers)
}

fn is_lit(booth: Booth, seat: Seat) -> Bool { booth.sight(seat) is :returning }

pub fn picture(booth: Booth, birthday: Cousin?) -> Html {
  """
    {curtain(width, height)}
    <g transform="translate(86)">{lane(booth, 0, birthday)}</g>
    <g transform="translate(254)">{lane(booth, 1, birthday)}</g>
    """
}
