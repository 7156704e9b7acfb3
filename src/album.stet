// The whole SVG: the strip, stuck on a page of the family album.
import markup
import ./figures
import ./pencil
import ./photo
import ./rules { Booth }
import ./story
import ./strip { Frame, Strip, flash_count }

const page_width = 1500
const page_height = 1010
const border = 16
const strip_left = 30
const strip_top = 96
const caption_top = 686
const paper_white = "#fbf6ea"
const white_pencil = "#ece6d8"
const blue_pencil = "#9fb4d6"

fn frame_left(index: Int) -> Int { strip_left + border + index * (photo.width + border) }

// A piece of white card with its shadow.
fn card(x: Int, y: Int, width: Int, height: Int) -> Html {
  """
    <rect x="{x + 4}" y="{y + 6}" width="{width}" height="{height}" rx="4" opacity=".4"/>
    <rect x="{x}" y="{y}" width="{width}" height="{height}" rx="4" fill="{paper_white}"/>
    """
}

fn photo_strip(game: Strip) -> Html {
  width = flash_count * (photo.width + border) + border
  var page = card(strip_left, strip_top, width, photo.height + 2 * border)
  for index in 0..flash_count {
    unexposed: Html = "<rect width='{photo.width}' height='{photo.height}' fill='#e6dfcf'/>"
    picture = if game.frames.get(index) is some(frame) {
      photo.picture(frame.booth)
    } else {
      unexposed
    }

    page.add("""
      <svg class="frame" x="{frame_left(index)}" y="{strip_top + border}" width="{photo.width}" height="{photo.height}">
      {picture}</svg>
      """)
  }

  page
}

// Who sat where, with the front row at the bottom. A picture can't show this for those who are
// hidden.
fn seating_plan(booth: Booth, x: Int) -> Html {
  var plan: Html =
    "<path d='M{x + 122} {caption_top - 14}l1 68' stroke='{blue_pencil}' opacity='.5'/>"
  for lane in 0..2 {
    labels = booth.seats[3 * lane..3 * lane + 3].reversed().map(sitter => story.label(sitter))
    plan.add(pencil.write(labels, x + 4 + 60 * lane, caption_top, 1.0, blue_pencil))
  }

  plan
}

fn caption_lines(frame: Frame) -> List<Text> {
  sentences = [story.swap_sentence(frame)] + story.changes(frame.booth)
  sentences.flat_map(sentence => pencil.wrap(sentence, 204))
}

// The first empty frame has the seats as they are now, to plan the next swap by.
fn captions(game: Strip) -> Html {
  var written = List<Html>()
  for index, frame in game.frames {
    written.push(seating_plan(frame.booth, frame_left(index)))
    written.push(
      pencil.write(caption_lines(frame), frame_left(index) + 136, caption_top, 1.0, white_pencil)
    )
  }

  if game.frames.size < flash_count {
    x = frame_left(game.frames.size)
    written.push(seating_plan(game.now, x))
    written.push(pencil.write(["Who swaps next?"], x + 136, caption_top, 1.0, white_pencil))
  }

  Html.join(written)
}

pub fn svg(deal: Int, game: Strip) -> Text {
  page: Html = """
    <svg xmlns="http://www.w3.org/2000/svg" width="{page_width}" height="{page_height}" viewBox="0 0 {page_width} {page_height}">
    <title>Six Went Into the Booth, deal {deal}</title>
    <rect width="{page_width}" height="{page_height}" fill="{figures.page_colour}"/>
    {pencil.write(["Six Went Into the Booth"], 46, 66, 2.5, white_pencil)}
    {pencil.write(["deal {deal}"], 1350, 66, 1.6, blue_pencil)}
    {photo_strip(game)}
    {captions(game)}
    </svg>

    """
  page.xml()
}
