// Where a game went wrong, and how to go on. A move is good if the game can still be won after it.
import ./moves
import ./rules { Booth, Cousin, Swap }
import ./solver { can_save, can_win, winning_plans }
import ./strip { Frame, Strip, flash_count, play }

// The first flash whose move wasn't good, counting from 1. It's none if they all were.
pub fn wrong_flash(game: Strip) -> Int? {
  swaps = game.swaps()
  for flash in 1..=swaps.size {
    if not can_win(game.start, swaps[..flash]) { return flash }
  }

  none
}

// Those whom nothing could save just after this flash, shortest first.
pub fn beyond_saving(game: Strip, flash: Int) -> List<Cousin> {
  require 0 <= flash <= game.frames.size

  swaps = game.swaps()
  Cousin.all.filter(cousin => not can_save(game.start, swaps[..flash], cousin))
}

// The swaps to go on from: those before the wrong flash, or all of them if there's none.
pub fn kept_swaps(game: Strip) -> List<Swap> {
  var swaps = game.swaps()
  if wrong_flash(game) is some(flash) { swaps.truncate(flash - 1) }
  swaps
}

pub fn good_moves(start: Booth, opening: [Swap]) -> List<Swap> {
  Swap.all.filter(swap => can_win(start, opening + [swap]))
}

// The picture that this swap would make next.
pub fn next_frame(start: Booth, opening: [Swap], swap: Swap) -> Frame {
  require opening.size < flash_count

  Frame { swap, booth: play(start, opening).now.swapped(swap) }
}

// The good move that leaves the most winning plans, and the first in alphabetical order of those
// that tie. It's none if no move is good.
pub fn best_move(start: Booth, opening: [Swap]) -> Swap? {
  require opening.size < flash_count

  good_moves(start, opening).min_by(swap => {
    (-winning_plans(start, opening + [swap]).size, moves.word_for(next_frame(start, opening, swap)))
  })
}
