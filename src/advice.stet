// What to do next, in words. `hints` works it out, and this is how the `hint` command says it.
import ./hints
import ./moves
import ./rules { Booth, Swap }
import ./story
import ./strip { Frame, Strip }

// How much of the best move a hint gives away.
pub type Spoiler = nothing | cousin | whole_move

fn best_frame(start: Booth, opening: [Swap]) -> Frame {
  best = hints.best_move(start, opening) else panic("every deal can be won")
  hints.next_frame(start, opening, best)
}

pub fn hint(deal: Int, game: Strip, spoiler: Spoiler = :nothing) -> Text {
  if game.outcome() is :won { return "You have already won." }
  kept = hints.kept_swaps(game)
  var lines = List<Text>()
  if story.blame(game) is some(line) {
    command = ["play {deal}"] + moves.words_for(game)[..kept.size]
    lines.push(line)
    lines.push("Go back to: {command.join(" ")}")
  } else {
    lines.push("You can still win.")
  }

  good = hints.good_moves(game.start, kept)
  lines.push("Good moves at flash {kept.size + 1}: {good.size} of {Swap.all.size}.")
  match spoiler {
    :nothing => {}
    :cousin => {
      (shorter, _) = moves.swapped_pair(best_frame(game.start, kept))
        else panic("no deal has stay as a good move")
      lines.push("Move {shorter.title}.")
    }
    :whole_move => lines.push("Try {moves.word_for(best_frame(game.start, kept))}.")
  }

  lines.join("\n")
}
