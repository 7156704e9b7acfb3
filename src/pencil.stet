// Handwriting. The letters are strokes and not a font, so they look the same on every machine.
import markup

// Each letter's width and strokes. It sits on y = 0, and a capital is 13 high.
table glyph(letter: Char) -> (Int, Str) {
  ' '  => (3, "")
  'a'  => (7, "M6-7C1-10-2 0 2 0Q5 0 6-8Q5-1 7 0")
  'b'  => (6, "M0-14V0M0-5C6-13 9 2 0 0")
  'c'  => (6, "M5-7C0-11-3 4 6-1")
  'd'  => (7, "M6-7C1-10-2 0 2 0Q6 0 6-14Q5-1 7 0")
  'e'  => (6, "M0-4C9-4 4-11 1-7C-2-2 2 2 6-1")
  'f'  => (5, "M6-13Q2-15 2-9V1M0-7H5")
  'g'  => (6, "M6-7C1-10-2 0 2 0Q5 0 6-8C6 4 5 7 0 4")
  'h'  => (6, "M0-14V0Q2-9 5-8Q6-7 6 0")
  'i'  => (1, "M.5-8V0M.5-12v.5")
  'j'  => (3, "M3-8C3 4 2 6-1 5M3-12v.5")
  'k'  => (6, "M0-14V0M5-8L0-4L6 0")
  'l'  => (2, "M.5-14Q-.5 0 2 0")
  'm'  => (10, "M0-8V0Q2-9 4-8Q5-7 5 0Q7-9 9-8Q10-7 10 0")
  'n'  => (6, "M0-8V0Q2-9 5-8Q6-7 6 0")
  'o'  => (6, "M3-8C-1-8-1 0 3 0S7-8 2.5-8")
  'p'  => (6, "M0-8V5M0-5C6-13 9 2 0 0")
  'q'  => (7, "M6-7C1-10-2 0 2 0Q5 0 6-8V5L8 3")
  'r'  => (5, "M0-8V0Q1-9 5-8")
  's'  => (5, "M5-8C-1-9-1-5 2.5-4S5 1 0 0")
  't'  => (5, "M2-12Q1 2 5-1M0-8H5")
  'u'  => (7, "M0-8C-1 3 5 1 6-8Q5-1 7 0")
  'v'  => (6, "M0-8L3 0L6-8")
  'w'  => (10, "M0-8L2 0L5-6L7 0L10-8")
  'x'  => (6, "M0-8L6 0M6-8L0 0")
  'y'  => (6, "M0-8C-1 3 5 1 6-8C6 4 5 7 0 4")
  'z'  => (6, "M0-8H6L0 0H6")
  'A'  => (10, "M0 0L5-13L10 0M1-4L9-5")
  'B'  => (8, "M0 0V-13C9-14 8-8 2-7C11-8 10 1 0 0")
  'C'  => (9, "M8-12C-1-17-4 5 9-1")
  'D'  => (9, "M1 0V-13M0-13C12-14 12 1 0 0")
  'E'  => (8, "M8-13H0V0H8M0-7H6")
  'F'  => (7, "M8-13H0V0M0-7H6")
  'H'  => (8, "M0-13V0M8-13V0M0-6L8-7")
  'I'  => (5, "M2.5-13V0M0-13H5M0 0H5")
  'M'  => (11, "M0 0L1-13L5.5-4L10-13L11 0")
  'N'  => (9, "M0 0V-13L9 0V-13")
  'S'  => (8, "M7-12C0-16-2-8 4-7S8 3 0-1")
  'T'  => (8, "M0-13H10M5-13V0")
  'W'  => (13, "M0-13L3 0L6.5-9L10 0L13-13")
  'Y'  => (8, "M0-13L4-6L9-13M4-6V0")
  '0'  => (7, "M3.5-13C-1-13-1 0 3.5 0S8-13 3-13")
  '1'  => (4, "M0-10L3-13V0")
  '2'  => (7, "M0-10C3-17 12-11 0 0H7")
  '3'  => (7, "M0-12C7-16 9-8 2-7C10-8 8 3 0-1")
  '4'  => (8, "M6 0V-13L0-4H8")
  '5'  => (7, "M7-13H1L0-7C9-11 9 3 0-1")
  '6'  => (7, "M6-13C-1-11-2 0 3.5 0C9 0 8-11 0-5")
  '7'  => (7, "M0-13H7L2 0")
  '8'  => (7, "M3.5-7C-2-9 0-13 3.5-13S9-9 3.5-7C-2-5 0 0 3.5 0S9-5 3.5-7")
  '9'  => (7, "M7-11C1-17-3-6 3-6Q6-6 7-11L5 0")
  '.'  => (1, "M0-.5l.5 .5")
  ','  => (1, "M1-1L0 2")
  '\'' => (1, "M1-13L0-10")
  '?'  => (6, "M0-11C4-17 10-10 3-6V-4M3-.5v.5")
  '('  => (3, "M3-14Q-2-5 3 3")
  ')'  => (3, "M0-14Q5-5 0 3")
  else => panic("the pencil has a letter for all that the album says")
}

const letter_gap = 3
const line_height = 23

fn width(text: Str) -> Int { text.char_list().sum(letter => glyph(letter).0 + letter_gap) }

// Breaks text at spaces, into lines that are at most this wide at a scale of 1.
pub fn wrap(text: Str, max_width: Int) -> List<Text> {
  var lines = List<Text>()
  for word in text.words() {
    if lines.last() is some(last) and width("{last} {word}") <= max_width {
      lines[lines.size - 1].add(" {word}")
    } else {
      lines.push(word)
    }
  }

  lines
}

// Writes lines downward, starting with the first one's baseline at x and y.
pub fn write(lines: [Text], x: Int, y: Int, scale: F64, colour: Str) -> Html {
  var strokes = List<Html>()
  for row, line in lines {
    var left = 0
    for letter in line.chars {
      (letter_width, shape) = glyph(letter)

      // A hand doesn't keep quite to the line.
      tilt = (left * 7 + row * 3) % 9 - 4
      top = F64(row * line_height) + F64((left * 5 + row) % 3 - 1) / 2.0
      if letter != ' ' {
        strokes.push(
          "<path d='{shape}' transform='translate({left} {top}) rotate({tilt}) skewX(-8)'/>"
        )
      }

      left += letter_width + letter_gap
    }
  }

  """
    <g role="img" aria-label="{lines.join(" ")}" transform="translate({x} {y}) scale({scale})" fill="none"
    stroke="{colour}" stroke-width="1.25" stroke-linecap="round" stroke-linejoin="round">{strokes}</g>
    """
}

test "wrapping fills each line, and keeps every word" {
  expect wrap("no no no", width("no no")) == ["no no", "no"]
  expect wrap("no no no", width("no no") - 1) == ["no", "no", "no"]
  expect wrap("", 100) == []
}
