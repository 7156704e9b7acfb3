// Reads back the SVG that the program writes.

// The text after `opening`, as far as `closing`.
pub fn between(text: Str, opening: Str, closing: Str) -> Str {
  (_, some(rest)) = text.cut_text(opening) else panic("the markup has the opening")
  (inside, some(_)) = rest.cut_text(closing) else panic("the markup has the closing")
  inside
}

// What follows each `opening`, as far as the next.
pub fn after_each(text: Str, opening: Str) -> List<Text> {
  text.split_text(opening)[1..].map(part => "{part}")
}

pub fn number(text: Str) -> Int { text.to_int() else panic("a whole number") }

// Something in pencil, and where it starts.
pub data Writing { text: Text, x: Int, y: Int }

pub fn writings(page: Str) -> List<Writing> {
  after_each(page, "aria-label=").map(rest => {
    [x, y] = between(rest, "translate(", ")").words().list() else panic("an x and a y")
    text = between(rest, "\"", "\"").replace("&#39;", "'")
    Writing { text, x: number(x), y: number(y) }
  })
}

// One of the four frames: the box that it fills on the page, and its markup.
pub data Window { left: Int, top: Int, right: Int, bottom: Int, markup: Text }

pub fn windows(page: Str) -> List<Window> {
  after_each(page, "<svg class=\"frame\"").map(rest => {
    [left, top, width, height] = ["x", "y", "width", "height"].map(name => {
      number(between(rest, " {name}=\"", "\""))
    }) else panic("four numbers")

    Window {
      left,
      top,
      right: left + width,
      bottom: top + height,
      markup: between(rest, ">", "</svg>"),
    }
  })
}

// The middle of each cross.
pub fn crosses(page: Str) -> List<(Int, Int)> {
  after_each(page, "class=\"cross\"").map(rest => {
    [x, y] = between(rest, "translate(", ")").words().list() else panic("an x and a y")
    (number(x), number(y))
  })
}
