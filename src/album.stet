// The whole SVG: the strip, stuck on a page of the family album.
import markup
import ./figures
import ./hat
import ./hints
import ./mother
import ./pencil
import ./photo
import ./rules { Booth, Cousin }
import ./shapes { Point }
import ./story
import ./strip { Frame, Strip, flash_count }

const page_width = 1500
const page_height = 1020
const border = 16
const strip_left = 30
const strip_top = 96
const caption_top = 686
const footer_top = 812
const footer_height = 164
const paper_white = "#fbf6ea"
const lead_pencil = "#4a4852"
const white_pencil = "#ece6d8"
const blue_pencil = "#9fb4d6"
const gold_pencil = "#f7d774"

fn frame_left(index: Int) -> Int { strip_left + border + index * (photo.width + border) }

// A piece of white card with its shadow.
fn card(x: Int, y: Int, width: Int, height: Int) -> Html {
  """
    <rect x="{x + 4}" y="{y + 6}" width="{width}" height="{height}" rx="4" opacity=".4"/>
    <rect x="{x}" y="{y}" width="{width}" height="{height}" rx="4" fill="{paper_white}"/>
    """
}

fn photo_strip(game: Strip, birthday: Cousin?) -> Html {
  width = flash_count * (photo.width + border) + border
  var page = card(strip_left, strip_top, width, photo.height + 2 * border)
  for index in 0..flash_count {
    unexposed: Html = "<rect width='{photo.width}' height='{photo.height}' fill='#e6dfcf'/>"
    picture = if game.frames.get(index) is some(frame) {
      photo.picture(frame.booth, birthday)
    } else {
      unexposed
    }

    page.add("""
      <svg class="frame" x="{frame_left(index)}" y="{strip_top + border}" width="{photo.width}" height="{photo.height}">
      {picture}</svg>
      """)
  }

  page
}

// Who sat where, with the front row at the bottom. A picture can't show this for those who are
// hidden.
fn seating_plan(booth: Booth, x: Int) -> Html {
  var plan: Html =
    "<path d='M{x + 122} {caption_top - 14}l1 68' stroke='{blue_pencil}' opacity='.5'/>"
  for lane in 0..2 {
    labels = rules.seats_in(lane).reversed().map(seat => story.label(booth.seats[seat]))
    plan.add(pencil.write(labels, x + 4 + 60 * lane, caption_top, 1.0, blue_pencil))
  }

  plan
}

fn caption_lines(frame: Frame) -> List<Text> {
  sentences = [story.swap_sentence(frame)] + story.changes(frame.booth)
  sentences.flat_map(sentence => pencil.wrap(sentence, 204))
}

// The first empty frame has the seats as they are now, to plan the next swap by.
fn captions(game: Strip) -> Html {
  var written = List<Html>()
  for index, frame in game.frames {
    written.push(seating_plan(frame.booth, frame_left(index)))
    written.push(
      pencil.write(caption_lines(frame), frame_left(index) + 136, caption_top, 1.0, white_pencil)
    )
  }

  if game.frames.size < flash_count {
    x = frame_left(game.frames.size)
    written.push(seating_plan(game.now, x))
    written.push(pencil.write(["Who swaps next?"], x + 136, caption_top, 1.0, white_pencil))
  }

  Html.join(written)
}

// A cousin as they came out. Anyone whose face isn't on the strip has their back turned, so that
// the page never shows it.
fn line_up_figure(game: Strip, cousin: Cousin, birthday: Cousin?) -> Html {
  sitter = game.now.sitter(cousin)
  if not sitter.is_solid() {
    return Html.join([
      figures.gap(cousin, is_lit: false, opacity: 1.0),
      figures.cut_edge(cousin, is_lit: false),
    ])
  }

  var figure = if game.has_face_of(cousin) {
    figures.solid(sitter)
  } else {
    figures.turned_away(cousin)
  }

  if birthday == cousin { figure.add(hat.draw(:upright)) }
  figure
}

// Where the top of each cousin's hair is in the line-up's picture. Taller cousins are wider, so
// they stand further apart. Each is only a little higher than the last, so that every face fits.
table line_up_spot(cousin: Cousin) -> Point {
  :ada  => (52, 38)
  :bo   => (151, 32)
  :cleo => (258, 26)
  :dev  => (373, 20)
  :edie => (496, 14)
  :fitz => (627, 8)
}

// The figures are shrunk, so that all six fit side by side.
fn on_spot(cousin: Cousin, figure: Html) -> Html {
  (x, y) = line_up_spot(cousin)
  "<g transform='translate({x} {y}) scale(.84)'>{figure}</g>"
}

// On the card's bottom border, roughly centred under its owner.
fn line_up_name(cousin: Cousin) -> Html {
  (x, _) = line_up_spot(cousin)
  (half_a_name, gap_below) = (14, 4)
  baseline = footer_top + footer_height - gap_below
  pencil.write([cousin.title], frame_left(0) + x - half_a_name, baseline, 0.75, lead_pencil)
}

// The six as they came out, which is the only place to see what the last flash did.
fn line_up(game: Strip, birthday: Cousin?) -> Html {
  (width, height) = (2 * photo.width + border, footer_height - 2 * border)
  cousins = Cousin.all.map(cousin => on_spot(cousin, line_up_figure(game, cousin, birthday)))
  """
    {card(strip_left, footer_top, width + 2 * border, footer_height)}
    <svg x="{frame_left(0)}" y="{footer_top + border}" width="{width}" height="{height}">
    {photo.curtain(width, height)}{Html.join(cousins.reversed())}</svg>
    {Cousin.all.map(line_up_name)}
    """
}

const note_left = 800
const note_width = 650
const note_line_count = 5

fn note_lines(holes: [Cousin], unseen: [Cousin], flash: Int) -> List<Text> {
  pencil.wrap(mother.note(holes, unseen, flash).join(" "), 490)
}

fn pinned_note(game: Strip, flash: Int) -> Html {
  lines = note_lines(game.holes(), game.unseen(), flash)
  top = footer_top + 42 + 14 * (note_line_count - lines.size)
  """
    <g class="note" transform="rotate(-1.5 {note_left + note_width / 2} {footer_top})">
    {card(note_left, footer_top, note_width, footer_height + 10)}
    <path d="M{note_left + 270} {footer_top - 12}l112 2l-3 8l4 7l-3 9l-111-2l3-9l-3-7Z" fill="#e8cf8f" opacity=".75"/>
    {pencil.write(lines, note_left + 28, top, 1.2, lead_pencil)}</g>
    """
}

// On the white border, under the middle of this flash's picture. It nearly fills the border's
// height, and mustn't touch the picture.
fn cross(flash: Int) -> Html {
  x = frame_left(flash - 1) + photo.width / 2
  y = strip_top + border + photo.height + border / 2
  """
    <path class="cross" transform="translate({x} {y})" d="M-7-5Q0-1 7 5M6-5Q0-1-7 5" fill="none"
    stroke="{lead_pencil}" stroke-width="2.6" stroke-linecap="round"/>
    """
}

fn mothers_marks(game: Strip) -> Html {
  flash = hints.wrong_flash(game) else panic("a lost game went wrong somewhere")
  Html.join([cross(flash), pinned_note(game, flash)])
}

fn congratulation(game: Strip) -> Html {
  mended = Cousin.all.filter(cousin => game.now.sitter(cousin).paper is :mended)
  var written =
    pencil.write(["Six went in and six came out."], note_left, footer_top + 72, 2.2, white_pencil)
  if story.sentence(mended, "has a new smile", "have new smiles") is some(remark) {
    written.add(pencil.write([remark], note_left, footer_top + 120, 1.4, blue_pencil))
  }

  written
}

// It takes nothing from the game, so it can't give anything away.
fn key() -> Html {
  lines: List<Text> = [
    "From shortest to tallest, they are {story.names(Cousin.all)}.",
    "A name in brackets is a hole.",
    "Dashes outline a hole that is behind a taller, solid cousin.",
    "A hole turns gold, and comes back, when a face is caught through it.",
  ]
  pencil.write(lines, frame_left(0), footer_top + 112, 1.0, blue_pencil)
}

fn footer(game: Strip, birthday: Cousin?) -> Html {
  match game.outcome() {
    :unfinished => Html.join([
      pencil.write([story.ending(game)], frame_left(0), footer_top + 72, 1.4, white_pencil),
      key(),
    ])
    :won => Html.join([line_up(game, birthday), congratulation(game)])
    :lost => Html.join([line_up(game, birthday), mothers_marks(game)])
  }
}

// The line across the top: the title, any greeting, and the deal's number.
fn heading(deal: Int, birthday: Cousin?) -> Html {
  baseline = 66
  greeting: Html = if birthday is some(cousin) {
    pencil.write([story.greeting(cousin)], 770, baseline, 2.2, gold_pencil)
  } else {
    ""
  }

  """
    {pencil.write(["Six Went Into the Booth"], 46, baseline, 2.5, white_pencil)}{greeting}
    {pencil.write(["deal {deal}"], 1350, baseline, 1.6, blue_pencil)}
    """
}

// On paper the page takes the room between the margins, and its viewBox keeps it in proportion.
const fit_to_paper: Html = `<style>@media print { :root { width: 100vw; height: 100vh } }</style>`

pub fn svg(deal: Int, game: Strip, birthday: Cousin?) -> Text {
  page: Html = """
    <svg xmlns="http://www.w3.org/2000/svg" width="{page_width}" height="{page_height}" viewBox="0 0 {page_width} {page_height}">
    <title>Six Went Into the Booth, deal {deal}</title>
    {fit_to_paper}
    <rect width="{page_width}" height="{page_height}" fill="{figures.page_colour}"/>
    {heading(deal, birthday)}
    {photo_strip(game, birthday)}
    {captions(game)}
    {footer(game, birthday)}
    </svg>

    """
  page.xml()
}
