// Where a game went wrong, and how to go on. A move is good if the game can still be won after it.
import ./rules { Booth, Cousin, Swap }
import ./solver { can_save, can_win }
import ./strip { Strip }

// The first flash whose move wasn't good, counting from 1. It's none if they all were.
pub fn wrong_flash(game: Strip) -> Int? {
  swaps = game.swaps()
  for flash in 1..=swaps.size {
    if not can_win(game.start, swaps[..flash]) { return flash }
  }

  none
}

// Those whom nothing could save just after this flash, shortest first.
pub fn beyond_saving(game: Strip, flash: Int) -> List<Cousin> {
  require 0 <= flash <= game.frames.size

  swaps = game.swaps()
  Cousin.all.filter(cousin => not can_save(game.start, swaps[..flash], cousin))
}

// The swaps to go on from: those before the wrong flash, or all of them if there's none.
pub fn kept_swaps(game: Strip) -> List<Swap> {
  var swaps = game.swaps()
  if wrong_flash(game) is some(flash) { swaps.truncate(flash - 1) }
  swaps
}

pub fn good_moves(start: Booth, opening: [Swap]) -> List<Swap> {
  Swap.all.filter(swap => can_win(start, opening + [swap]))
}
