// Where a game went wrong, and how to go on. A move is good if the game can still be won after it.
import ./moves
import ./rules { Booth, Cousin, Swap }
import ./solver { can_save, can_win, is_savable, is_winnable, winning_plans }
import ./strip { Strip, flash_count, play }

// The first flash whose move wasn't good, counting from 1. It's none if they all were.
pub fn wrong_flash(game: Strip) -> Int? {
  claim if game.frames.size > 0 { (result is none) == is_winnable(game.start, game.swaps()) }
  claim if result is some(wrong) {
    1 <= wrong <= game.frames.size and every flash in 1..=game.frames.size {
      is_winnable(game.start, game.swaps()[..flash]) == (flash < wrong)
    }
  }

  swaps = game.swaps()
  for flash in 1..=swaps.size {
    if not can_win(game.start, swaps[..flash]) { return flash }
  }

  none
}

// Those whom nothing could save just after this flash, shortest first.
pub fn beyond_saving(game: Strip, flash: Int) -> List<Cousin> {
  require 0 <= flash <= game.frames.size

  claim every cousin: Cousin {
    result.has(cousin) == not is_savable(game.start, game.swaps()[..flash], cousin)
  }

  swaps = game.swaps()
  Cousin.all.filter(cousin => not can_save(game.start, swaps[..flash], cousin))
}

// The swaps to go on from: those before the wrong flash, or all of them if there's none.
pub fn kept_swaps(game: Strip) -> List<Swap> {
  claim game.swaps().starts_with(result)
  claim if is_winnable(game.start, game.swaps()) { result == game.swaps() }
  claim if is_winnable(game.start, []) { is_winnable(game.start, result) }

  // No good move is taken back.
  claim if result.size < game.frames.size {
    not is_winnable(game.start, game.swaps()[..result.size + 1])
  }

  var swaps = game.swaps()
  if wrong_flash(game) is some(flash) { swaps.truncate(flash - 1) }
  swaps
}

pub fn good_moves(start: Booth, opening: [Swap]) -> List<Swap> {
  claim every swap: Swap { result.has(swap) == is_winnable(start, opening + [swap]) }

  // None is counted twice.
  claim every a in 0..result.size {
    every b in 0..a { result[a] != result[b] }
  }

  Swap.all.filter(swap => can_win(start, opening + [swap]))
}

fn plans_left(start: Booth, opening: [Swap], swap: Swap) -> Size {
  claim (result > 0) == is_winnable(start, opening + [swap])

  winning_plans(start, opening + [swap]).size
}

// The good move that leaves the most winning plans, and the first in alphabetical order of those
// that tie. It's none if no move is good.
pub fn best_move(start: Booth, opening: [Swap]) -> Swap? {
  require opening.size < flash_count

  claim (result is not none) == is_winnable(start, opening)
  claim if result is some(best) { is_winnable(start, opening + [best]) }
  claim if result is some(best) {
    every swap: Swap {
      plans_left(start, opening, swap) <= plans_left(start, opening, best)
    }
  }

  booth = play(start, opening).now
  good_moves(start, opening).min_by(swap => {
    (-plans_left(start, opening, swap), moves.word_for(booth, swap))
  })
}

// The swaps after doing as `hint --tell` says: going back if it says to, and making the best move.
spec fn told(start: Booth, swaps: [Swap]) -> [Swap] {
  if swaps.size > flash_count { return swaps }
  kept = kept_swaps(play(start, swaps))
  if kept.size >= flash_count { return swaps }
  best = best_move(start, kept) else return swaps
  kept + [best]
}

// From any game of a seating that can be won, four hints are enough to win.
pub proof fn doing_as_told_wins(start: Booth, swaps: [Swap]) {
  require swaps.size <= flash_count and is_winnable(start, [])

  spec first = told(start, swaps)
  spec second = told(start, first)
  spec third = told(start, second)
  spec fourth = told(start, third)
  claim fourth.size == flash_count and play(start, fourth).outcome() == :won

  // The first hint reaches a game that can be won, and the rest use up its flashes.
  one_hint(start, swaps)
  one_hint(start, first)
  one_hint(start, second)
  one_hint(start, third)
}

// A hint leads to a game that can be won, and takes such a game one flash further.
proof fn one_hint(start: Booth, swaps: [Swap]) {
  require swaps.size <= flash_count and is_winnable(start, [])

  spec next = told(start, swaps)
  claim 1 <= next.size <= flash_count and is_winnable(start, next)
  claim if is_winnable(start, swaps) { next.size == min(swaps.size + 1, flash_count) }

  prove play(start, swaps).swaps() == swaps
}

// A lost game always has a flash to blame, and a won game never does.
pub proof fn only_a_loss_is_blamed(start: Booth, swaps: [Swap]) {
  require swaps.size == flash_count

  spec game = play(start, swaps)
  claim (wrong_flash(game) is none) == (game.outcome() == :won)
}
