// What to do next, in words. `hints` works it out, and this is how the `hint` command says it.
import ./hints
import ./moves
import ./rules { Booth, Swap }
import ./story
import ./strip { Strip }

// How much of the best move a hint gives away.
pub type Spoiler = nothing | cousin | whole_move

// The line that gives away the best move after `opening`. It's none if nothing is to be given away.
fn giveaway(start: Booth, opening: [Swap], spoiler: Spoiler) -> Text? {
  if spoiler is :nothing { return none }
  best = hints.best_move(start, opening) else panic("every deal can be won")
  booth = strip.play(start, opening).now
  if spoiler is :whole_move { return "Try {moves.word_for(booth, best)}." }
  (shorter, _) = moves.swapped_pair(booth, best) else panic("no deal has stay as a good move")
  "Move {shorter.title}."
}

pub fn hint(deal: Int, game: Strip, spoiler: Spoiler = :nothing) -> Text {
  if game.outcome() is :won { return "You have already won." }
  kept = hints.kept_swaps(game)
  var lines = List<Text>()
  if story.blame(game) is some(line) {
    command = ["play {deal}"] + moves.words_for(game)[..kept.size]
    lines.push(line)
    lines.push("Go back to: {command.join(" ")}")
  } else {
    lines.push("You can still win.")
  }

  good = hints.good_moves(game.start, kept)
  lines.push("Good moves at flash {kept.size + 1}: {good.size} of {Swap.all.size}.")
  if giveaway(game.start, kept, spoiler) is some(line) { lines.push(line) }
  lines.join("\n")
}
