// What there is to say about a game, going by the model alone. It calls nothing of `story`.
import ./model { Model, names }

// `booth` is as it was when the flash went, and `after` is as the flash left it.
pub data Flash { booth: Model, after: Model, word: Text, swap: Text, seen: Text, changes: Text }
pub data Account { start: Model, flashes: List<Flash>, end: Model }

// Takes the names of the swaps.
pub fn account(start: Model, swaps: [Text]) -> Account {
  var now = copy start, flashes = List<Flash>()
  for swap in swaps {
    before = copy now
    now.swap(swap)
    booth = copy now
    seen = now.flash()
    by_seat = booth.lanes[0] + booth.lanes[1]
    lost = by_seat.filter(child => now.holes.has(child) and not booth.holes.has(child))
    found = by_seat.filter(child => booth.holes.has(child) and not now.holes.has(child))
    moved = booth.moved_since(before)
    flashes.push(Flash {
      booth,
      after: now,
      word: booth.word_since(before),
      swap: if moved.is_empty() { "Nobody moves." } else { "{listed(moved, "and")} swap." },
      seen: "Seen: {listed(by_seat.filter(child => seen.has(child)), "and")}.",
      changes: remark(lost, "is hidden", "are hidden") + remark(found, "comes back", "come back"),
    })
  }

  Account { start, flashes, end: now }
}

pub fn listed(children: [Int], last_word: Str) -> Text {
  titles = children.map(child => names[child])
  if titles.size == 1 { return titles[0] }
  "{titles[..titles.size - 1].join(", ")} {last_word} {titles[titles.size - 1]}"
}

// A sentence with a space before it, or nothing if there's nobody for it to be about.
pub fn remark(children: [Int], one: Str, many: Str) -> Text {
  match children.size {
    0 => ""
    1 => " {listed(children, "and")} {one}."
    else => " {listed(children, "and")} {many}."
  }
}

pub fn seat_label(booth: Model, lane: Int, row: Int) -> Text {
  child = booth.lanes[lane][row]
  if booth.holes.has(child) { "({names[child]})" } else { names[child] }
}

const everyone: List<Int> = [0, 1, 2, 3, 4, 5]

pub fn Account.holes(self) -> List<Int> { everyone.filter(child => @end.holes.has(child)) }
pub fn Account.unseen(self) -> List<Int> { everyone.filter(child => not @end.faces.has(child)) }

pub fn Account.ending(self) -> Text {
  verdict: Text = match @flashes.size {
    4 => if @end.is_won() { "Six went in and six came out. You win." } else { "You lose." }
    3 => "1 flash to go."
    else => "{4 - @flashes.size} flashes to go."
  }

  unseen: Text = if @unseen().is_empty() { "" } else { " No picture of {listed(@unseen(), "or")}." }
  verdict + remark(@holes(), "is a hole", "are holes") + unseen
}

// The index of the first flash after which there was no way to win.
pub fn Account.mistake(self) -> Int? {
  for index, flash in @flashes {
    if flash.after.ways_to_win(3 - index).is_empty() { return index }
  }

  none
}

// What there is to say of a mistake at this index.
pub fn Account.blame(self, index: Int) -> Text {
  flash = @flashes[index]
  savable = flash.after.savable(3 - index)
  opening = "It went wrong at flash {index + 1} ({flash.word})."
  if savable.size == 6 { return "{opening} You could save anyone, but not everyone." }
  "{opening} Nothing could save {listed(everyone.filter(child => not savable.has(child)), "or")}."
}

// The next move of each way to win, from the last point at which there was one.
fn Account.winning_moves(self) -> List<Text> {
  kept = @mistake() else @flashes.size
  from = if kept == 0 { @start } else { @flashes[kept - 1].after }
  from.ways_to_win(4 - kept).map(way => way[0])
}

pub fn Account.best_move(self) -> Text {
  moves = @winning_moves().sorted()
  var best = moves[0]
  for move in moves {
    if moves.count(other => other == move) > moves.count(other => other == best) { best = move }
  }

  best
}

// The lines of a plain hint.
pub fn Account.hint(self, deal: Int) -> List<Text> {
  if @flashes.size == 4 and @end.is_won() { return ["You have already won."] }
  mistake = @mistake()
  kept = mistake else @flashes.size
  count = "Good moves at flash {kept + 1}: {Set.of(@winning_moves()).size} of 8."
  if mistake is none { return ["You can still win.", count] }
  typed = @flashes[..kept].map(flash => " {flash.word}").join("")
  [@blame(kept), "Go back to: play {deal}{typed}", count]
}
