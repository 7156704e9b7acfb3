// One picture of the booth. It never asks the rules who was seen: it pastes down every cousin, from
// the back row to the front, and the paper does the hiding.
import markup
import ./figures
import ./rules { Booth, Cousin, Sitter }
import ./shapes

pub const width = 340
pub const height = 520

// A hole only shades the jumper of a taller cousin behind it, since holes hide nobody.
const shade_on_jumper = 0.78

pub fn curtain(across: Int, down: Int) -> Html {
  var pleats = ""
  for x in 6..across by 34 {
    lean = x * 7 % 9 - 4
    pleats.add("M{x} 0h13L{x + 15 + lean} {down}h-17Z")
  }

  """
    <rect width="{across}" height="{down}" fill="#a9d3cf"/>
    <path d="{pleats}" transform="translate(2)" fill="#84b5b3"/>
    <path d="{pleats}" fill="#bbdfd9"/>
    """
}

fn on_floor(cousin: Cousin, figure: Html) -> Html {
  // The feet are just out of the picture, so that a hole has no edge along the bottom.
  "<g transform='translate(0 {height + 3 - shapes.height(cousin)})'>{figure}</g>"
}

// Takes the three seats from the front.
fn lane(sitters: [Sitter]) -> Html {
  var layers = List<Html>()
  for sitter in sitters {
    if not sitter.is_solid() {
      layers.push(on_floor(sitter.cousin, figures.gap(sitter.cousin, 1.0)))
    }
  }

  for row, sitter in reverse sitters {
    if not sitter.is_solid() {
      layers.push(on_floor(sitter.cousin, figures.cut_edge(sitter.cousin)))
      continue
    }

    layers.push(on_floor(sitter.cousin, figures.solid(sitter)))
    for other in sitters[..row] {
      if not other.is_solid() and sitter.cousin.is_taller_than(other.cousin) {
        layers.push(on_floor(other.cousin, figures.gap(other.cousin, shade_on_jumper)))
      }
    }
  }

  Html.join(layers)
}

pub fn picture(booth: Booth) -> Html {
  """
    {curtain(width, height)}
    <g transform="translate(86)">{lane(booth.seats[..3])}</g>
    <g transform="translate(254)">{lane(booth.seats[3..])}</g>
    """
}
