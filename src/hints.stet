// Where a game went wrong, and how to go on. A move is good if the game can still be won after it.
import ./rules { Cousin }
import ./solver { can_save, can_win }
import ./strip { Strip }

// The first flash whose move wasn't good, counting from 1. It's none if they all were.
pub fn wrong_flash(game: Strip) -> Int? {
  swaps = game.swaps()
  for flash in 1..=swaps.size {
    if not can_win(game.start, swaps[..flash]) { return flash }
  }

  none
}

// Those whom nothing could save just after this flash, shortest first.
pub fn beyond_saving(game: Strip, flash: Int) -> List<Cousin> {
  require 0 <= flash <= game.frames.size

  swaps = game.swaps()
  Cousin.all.filter(cousin => not can_save(game.start, swaps[..flash], cousin))
}
