// One cousin in cut paper, or the hole that they leave. Each is drawn from the top of the hair, and
// has to stay within 3 units of its outline in `shapes`, or it would show from behind a taller one.
import markup
import ./rules { Cousin, Sitter }
import ./shapes { Point, face_radius_x, face_radius_y, face_y }

// The album page, which is what a hole shows when nobody is behind it.
pub const page_colour = "#1b2036"

data Papers { skin: Str, shade: Str, hair: Str, top: Str, sleeve: Str, trim: Str, legs: Str }

fn papers(cousin: Cousin) -> Papers {
  [skin, shade, hair, top, sleeve, trim, legs] = match cousin {
    :ada => ["#f9d5b8", "#eab896", "#d9662b", "#f6c945", "#e5b02c", "#fff6dc", "#c9503f"]
    :bo => ["#f3c9a2", "#e0ab7f", "#e9b949", "#d8493c", "#bb372e", "#fbe9dc", "#4468a3"]
    :cleo => ["#b57a50", "#9c643e", "#4d2a1e", "#f29bb2", "#e07f9b", "#fff3ea", "#6b4a86"]
    :dev => ["#d39c6a", "#ba8353", "#54382a", "#4f9a5b", "#3d8049", "#e6f0bd", "#8a6240"]
    :edie => ["#e9b98f", "#d49e72", "#6e3b26", "#8468c0", "#6c51a8", "#f7d774", "#34676e"]
    :fitz => ["#a26a44", "#8a5635", "#2b1d18", "#ee8a3c", "#d6712a", "#fdeccb", "#5b86b8"]
  }

  Papers { skin, shade, hair, top, sleeve, trim, legs }
}

// The hair that lies over the forehead.
table fringe(cousin: Cousin) -> Str {
  :ada  => "M-32 38L-29 18L0 8L29 18L32 38L16 31L0 19L-16 31Z"
  :bo   => "M-31 34L-26 17L0 11L26 17L31 34L22 26L16 31L8 24L1 30L-7 23L-15 30L-22 25Z"
  :cleo => "M-32 36L-28 15L0 9L28 15L32 36Q22 38 20 28Q10 33 5 25Q-5 32-11 25Q-19 33-22 28Q-24 37-32 36Z"
  :dev  => "M-37 33L-27 13L0 6L27 13L37 33L8 30L6 25L4 30Z"
  :edie => "M-32 39L-27 21L-12 12L12 12L27 21L32 39L22 28L14 22L-6 31Z"
  :fitz => "M-31 36L-30 12H30L31 36L25 25L0 23L-25 25Z"
}

fn path(points: [Point]) -> Text { "M" + points.map(((x, y)) => "{x} {y}").join("L") + "Z" }

// The pattern on a jumper, between the sleeves and above the hem.
fn knitting(cousin: Cousin, side: Int, hem: Int) -> Text {
  var marks = ""
  for row in 0..(hem - 82) / 22 {
    y = 94 + row * 22
    match cousin {
      :bo | :fitz => marks.add("M{-side} {y}H{side}v8H{-side}Z")
      :ada | :dev => marks.add("M-4 {y}a4 4 0 1 0 8 0a4 4 0 1 0-8 0Z")
      :cleo => for x in -30 + row % 2 * 15..=30 by 30 {
        marks.add("M{x - 5} {y}a5 5 0 1 0 10 0a5 5 0 1 0-10 0Z")
      }
      :edie => for x in -36 + row % 2 * 12..=36 by 24 { marks.add("M{x} {y - 7}l5 7l-5 7l-5-7Z") }
    }
  }

  marks
}

fn clothes(cousin: Cousin) -> Html {
  paper = papers(cousin)
  side = shapes.half_width(cousin)
  floor = shapes.height(cousin)
  hem = floor * 11 / 20 + 46
  inner = side - 19
  sleeve = "M{side - 13} 75L{side - 4} 91L{side} 116V{hem - 10}H{inner}V98Z"
  arm: Html = """
    <ellipse cx="{side - 10}" cy="{hem - 5}" rx="9" ry="12" fill="{paper.shade}"/>
    <path d="{sleeve}" fill="{paper.sleeve}"/>
    <path d="M0 75L4 64H21L17 82Z" fill="{paper.trim}"/>
    """
  """
    <path d="{path(shapes.body(cousin))}" fill="{paper.top}"/>
    <path d="M{-side} {hem}H{side}V{floor}H{-side}Z" fill="{paper.legs}"/>
    <path d="M{-side} {hem}H{side}v4H{-side}ZM0 {min(hem + 36, floor)}L5 {floor}H-5Z" opacity=".25"/>
    <path d="{knitting(cousin, inner, hem)}" fill="{paper.trim}"/>
    {arm}<g transform="scale(-1 1)">{arm}</g>
    """
}

// Those who came back smile a little more on one side than the other.
fn smile(sitter: Sitter) -> Html {
  if sitter.paper is :mended {
    "<path class='changed-smile' d='M-10 57Q5 66 16 52Q5 59-10 57ZM14 50l4 3' fill='#fffaf0'/>"
  } else {
    "<path class='smile' d='M-11 55Q0 65 11 55'/>"
  }
}

fn face(sitter: Sitter) -> Html {
  paper = papers(sitter.cousin)
  glasses: Html = if sitter.cousin is :dev {
    "<path d='M-21 41a9 8 0 1 0 18 0a9 8 0 1 0-18 0M3 41a9 8 0 1 0 18 0a9 8 0 1 0-18 0M-3 40H3'/>"
  } else {
    ""
  }

  """
    <g fill="{paper.shade}"><circle cx="-32" cy="45" r="6"/><circle cx="32" cy="45" r="6"/></g>
    <ellipse cy="{face_y}" rx="{face_radius_x}" ry="{face_radius_y}" fill="{paper.skin}"/>
    <path d="{fringe(sitter.cousin)}" fill="{paper.hair}"/>
    <g fill="#e2574c" opacity=".3"><circle cx="-21" cy="51" r="5"/><circle cx="21" cy="51" r="5"/></g>
    <path d="M0 43l4 8h-8Z" fill="{paper.shade}"/>
    <g fill="#2a1a18"><circle cx="-12" cy="41" r="3"/><circle cx="12" cy="41" r="3"/></g>
    <g fill="none" stroke="#3d1d1a" stroke-width="1.8" stroke-linecap="round" stroke-linejoin="round">
    {glasses}{smile(sitter)}</g>
    """
}

// A solid cousin, as seen from behind.
pub fn turned_away(cousin: Cousin) -> Html {
  paper = papers(cousin)
  """
    <path d="{path(shapes.outline(cousin))}" transform="translate(3 2)" opacity=".3"/>
    {clothes(cousin)}
    <path d="{path(shapes.head(cousin))}" fill="{paper.hair}"/>
    """
}

pub fn solid(sitter: Sitter) -> Html {
  "<g class='solid {sitter.cousin.name}'>{turned_away(sitter.cousin)}{face(sitter)}</g>"
}

// The inside of a hole. It goes under any cousin who is seen through the hole. A hole is lit when
// the flash catches a face through it, or that face would look just like one in front of it.
pub fn gap(cousin: Cousin, is_lit: Bool, opacity: F64) -> Html {
  colour = if is_lit { "#fff4c7" } else { page_colour }
  "<path d='{path(shapes.outline(cousin))}' fill='{colour}' opacity='{opacity}'/>"
}

// The core of the paper where the scissors went, and the shadow that it casts.
pub fn cut_edge(cousin: Cousin, is_lit: Bool) -> Html {
  outline = path(shapes.outline(cousin))
  (class, colour) = if is_lit { ("lit hole", "#f5b301") } else { ("hole", "#fffaf0") }
  """
    <g class="{class} {cousin.name}" fill="none" stroke-linejoin="round">
    <path d="{outline}" transform="translate(1 1)" stroke="#000" stroke-width="3" opacity=".35"/>
    <path d="{outline}" stroke="{colour}" stroke-width="2.5"/>
    </g>
    """
}

// The dent that a hole makes in a taller cousin who stands in front of it.
pub fn dent(cousin: Cousin) -> Html {
  """
    <path class="dent {cousin.name}" d="{path(shapes.outline(cousin))}" fill="{page_colour}" fill-opacity=".35"
    stroke="#fffaf0" stroke-width="2" stroke-dasharray="7 5" stroke-linejoin="round"/>
    """
}
