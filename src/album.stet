// The whole SVG: the strip, stuck on a page of the family album.
import markup
import ./figures
import ./photo
import ./strip { Strip, flash_count }

const page_width = 1500
const page_height = 1010
const border = 16
const strip_left = 30
const strip_top = 96
const paper_white = "#fbf6ea"

fn frame_left(index: Int) -> Int { strip_left + border + index * (photo.width + border) }

// A piece of white card with its shadow.
fn card(x: Int, y: Int, width: Int, height: Int) -> Html {
  """
    <rect x="{x + 4}" y="{y + 6}" width="{width}" height="{height}" rx="4" opacity=".4"/>
    <rect x="{x}" y="{y}" width="{width}" height="{height}" rx="4" fill="{paper_white}"/>
    """
}

fn photo_strip(game: Strip) -> Html {
  width = flash_count * (photo.width + border) + border
  var page = card(strip_left, strip_top, width, photo.height + 2 * border)
  for index in 0..flash_count {
    unexposed: Html = "<rect width='{photo.width}' height='{photo.height}' fill='#e6dfcf'/>"
    picture = if game.frames.get(index) is some(frame) {
      photo.picture(frame.booth)
    } else {
      unexposed
    }

    page.add("""
      <svg class="frame" x="{frame_left(index)}" y="{strip_top + border}" width="{photo.width}" height="{photo.height}">
      {picture}</svg>
      """)
  }

  page
}

pub fn svg(deal: Int, game: Strip) -> Text {
  page: Html = """
    <svg xmlns="http://www.w3.org/2000/svg" width="{page_width}" height="{page_height}" viewBox="0 0 {page_width} {page_height}">
    <title>Six Went Into the Booth, deal {deal}</title>
    <rect width="{page_width}" height="{page_height}" fill="{figures.page_colour}"/>
    {photo_strip(game)}
    </svg>

    """
  page.xml()
}
