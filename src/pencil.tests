import ./reader { after_each, between }

const alphabet = "abcdefghijklmnopqrstuvwxyzABCDEFHIMNSTWY0123456789.,'?()"

// Other tests read the labels, and so rely on this one.
test "the strokes spell the label, from left to right and from the top down" {
  lines: List<Text> = [alphabet, "Bo and Dev swap.", "(Ada)"]
  drawn = write(lines, 0, 0, 1.0, "#000").into_text()
  expect reader.writings(drawn).map(writing => writing.text) == [lines.join(" ")]

  var spelled = List.filled(lines.size, Text("")), ends = List.filled(lines.size, 0)
  for stroke in after_each(drawn, "<path d=") {
    [letter] = alphabet.char_list().filter(known => glyph(known).1 == between(stroke, "'", "'"))
      else panic("each letter has strokes of its own")
    [x, y] = between(stroke, "translate(", ")").words().list() else panic("an x and a y")
    row = (((y.to_float() else panic("a number")) / F64(line_height)).round()).to_int()
      else panic("a small number")
    left = reader.number(x)
    expect left >= ends[row]
    if left > ends[row] + letter_gap { spelled[row].add(" ") }
    spelled[row].push_char(letter)
    ends[row] = left + glyph(letter).0
  }

  expect spelled == lines
}
