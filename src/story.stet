// What happened, in words.
import ./hints
import ./moves
import ./rules { Booth, Cousin, Sitter }
import ./strip { Frame, Strip }

// As in "Ada, Bo and Cleo".
pub fn names(cousins: [Cousin], last_word: Str = "and") -> Text {
  var text = ""
  for index, cousin in cousins {
    if index > 0 {
      text.add(if index == cousins.size - 1 { " {last_word} " } else { ", " })
    }

    text.add(cousin.title)
  }

  text
}

// A sentence about these cousins, with `one` or `many` to follow their names. It's none if there
// are no cousins.
pub fn sentence(cousins: [Cousin], one: Str, many: Str) -> Text? {
  if cousins.is_empty() { return none }
  "{names(cousins)} {if cousins.size == 1 { one } else { many }}."
}

// A name, in brackets if its owner is a hole.
pub fn label(sitter: Sitter) -> Text {
  if sitter.is_solid() { sitter.cousin.title } else { "({sitter.cousin.title})" }
}

// The seats from above, with each cousin's height.
pub fn seating_plan(booth: Booth) -> Text {
  cells = booth.seats.map(sitter => "{Int(sitter.cousin) + 1} {label(sitter)}")
  (left, right) = (rules.seats_in(0), rules.seats_in(1))
  var text = ""
  for row, title in reverse ["front", "middle", "back"] {
    text.add("  {title.pad_end(8)}{cells[left[row]].pad_end(10)}{cells[right[row]]}\n")
  }

  text
}

pub fn swap_sentence(frame: Frame) -> Text {
  (one, other) = moves.swapped_pair(frame.booth, frame.swap) else return "Nobody moves."
  "{one.title} and {other.title} swap."
}

// Who this flash took, and who it gave back.
pub fn changes(booth: Booth) -> List<Text> {
  [
    sentence(booth.who_is(:hidden), "is hidden", "are hidden"),
    sentence(booth.who_is(:returning), "comes back", "come back"),
  ].filter_map(line => line)
}

pub fn ending(game: Strip) -> Text {
  flashes_left = strip.flash_count - game.frames.size
  var lines: List<Text> = [
    match game.outcome() {
      :won => "Six went in and six came out. You win."
      :lost => "You lose."
      :unfinished => "{flashes_left.with_noun("flash", "flashes")} to go."
    },
  ]
  if sentence(game.holes(), "is a hole", "are holes") is some(line) { lines.push(line) }
  if not game.unseen().is_empty() { lines.push("No picture of {names(game.unseen(), "or")}.") }
  lines.join(" ")
}

// Where the game went wrong, and whom that cost. Returns none if it hasn't gone wrong.
pub fn blame(game: Strip) -> Text? {
  flash = try hints.wrong_flash(game)
  doomed = hints.beyond_saving(game, flash)
  cost: Text = if doomed.is_empty() {
    "You could save anyone, but not everyone."
  } else {
    "Nothing could save {names(doomed, "or")}."
  }

  frame = game.frames[flash - 1]
  "It went wrong at flash {flash} ({moves.word_for(frame.booth, frame.swap)}). {cost}"
}

pub fn greeting(cousin: Cousin) -> Text { "Happy birthday, {cousin.title}." }

pub fn tell(game: Strip, birthday: Cousin?) -> Text {
  var text = ""
  if birthday is some(cousin) { text.add("{greeting(cousin)}\n") }
  for index, frame in game.frames {
    seen = "Seen: {names(frame.booth.who_is(:seen))}."
    lines = [swap_sentence(frame), seen] + changes(frame.booth)
    text.add("Flash {index + 1}: {lines.join(" ")}\n")
  }

  text.add(seating_plan(game.now) + ending(game))

  // An unfinished game may have gone wrong too, but saying so would spoil it.
  if game.outcome() is :lost and blame(game) is some(line) { text.add("\n{line}") }
  text
}
