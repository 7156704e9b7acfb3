// Swaps as a player writes them: "ada-dev", "a-d" or "stay".
import ./rules { Booth, Cousin, Swap }
import ./strip { Strip }

pub type Problem = not_a_swap | unknown_name(Text) | same_cousin(Cousin) | apart(Cousin, Cousin)

pub data BadMove { flash: Int, problem: Problem }

pub fn Problem.message(self) -> Text {
  match self {
    :not_a_swap => "write a swap as two names, such as ada-bo, or as stay"
    :unknown_name(name) => "there's no cousin called \"{name}\""
    :same_cousin(cousin) => "{cousin.title} needs someone else to swap with"
    :apart(one, other) => "{one.title} and {other.title} aren't neighbours"
  }
}

pub fn BadMove.message(self) -> Text { "before flash {@flash}: {@problem.message()}" }

pub fn parse_cousin(name: Str) -> Cousin {
  lower = name.lower_ascii()
  Cousin.all.first_where(cousin => lower == cousin.name or lower == cousin.name[..1])
    else fail Problem.unknown_name(name)
}

// Whether a word asks for this swap: "stay" for staying put, and two names for the swap that puts
// each of those cousins in the other's seat.
spec fn asks_for(word: Str, swap: Swap, booth: Booth) -> Bool {
  if word.equals_no_case_ascii("stay") { return swap == :stay }
  (left, some(right)) = word.cut('-') else return false
  (one, other) = (parse_cousin(left), parse_cousin(right)) catch _ { return false }
  one != other
    and booth.swapped(swap).seat_of(one) == booth.seat_of(other)
    and booth.swapped(swap).seat_of(other) == booth.seat_of(one)
}

fn parse_swap(booth: Booth, word: Str) -> Swap {
  // It finds the swap that the word asks for, and only fails if there's none.
  claim every swap: Swap { asks_for(word, swap, booth) == (succeeds and result == swap) }

  if word.equals_no_case_ascii("stay") { return :stay }
  (left, some(right)) = word.cut('-') else fail Problem.not_a_swap
  one = parse_cousin(left)
  other = parse_cousin(right)
  if one == other { fail Problem.same_cousin(one) }
  swap_between(booth, one, other) else fail Problem.apart(one, other)
}

// Returns none unless the two are neighbours.
fn swap_between(booth: Booth, one: Cousin, other: Cousin) -> Swap? {
  proved require one != other

  claim (result is not none) == rules.are_neighbours(booth.seat_of(one), booth.seat_of(other))
  claim if result is some(swap) {
    booth.swapped(swap).seat_of(one) == booth.seat_of(other)
      and booth.swapped(swap).seat_of(other) == booth.seat_of(one)
  }

  a = booth.seat_of(one)
  b = booth.seat_of(other)
  Swap.all.first_where(swap => swap.first == min(a, b) and swap.second == max(a, b))
}

// Whether each word asks for a swap that can be made when its turn comes.
spec fn can_be_played(words: [Text], booth: Booth) -> Bool {
  words.is_empty() or any swap: Swap {
    asks_for(words[0], swap, booth) and can_be_played(words[1..], booth.swapped(swap).flashed())
  }
}

// Each word is read against the seats as the earlier swaps left them.
pub fn play_words(start: Booth, words: [Text]) -> Strip {
  require words.size <= strip.flash_count

  // The driver's game is the one that the solver gets for the same swaps.
  claim if succeeds {
    result.frames.size == words.size
      and result == strip.play(start, result.frames.map(frame => frame.swap))
  }

  // No game that the rules allow is refused, and each swap is the one that its word asks for.
  claim succeeds == can_be_played(words, start)
  claim if succeeds {
    every index, frame in result.frames {
      asks_for(words[index], frame.swap, result.booth_before(index, start))
    }
  }

  var game = Strip.new(start)
  for index, word in words {
    // The words so far have made a game from `start`, with one picture for each.
    invariant game.frames.size == index and game.is_played_from(start)

    // Each of them got its own swap, and whether the game can be played is now up to the rest.
    invariant every done, frame in game.frames {
      asks_for(words[done], frame.swap, game.booth_before(done, start))
    }

    invariant can_be_played(words, start) == can_be_played(words[index..], game.now)

    swap = parse_swap(game.now, word) catch problem { fail BadMove { flash: index + 1, problem } }
    game.take_picture(swap)
  }

  proof strip.swaps_decide_the_game(start, game)
  game
}

// The two cousins who change places, the shorter first. They're the same two whether `booth` is
// from just before the swap or just after it.
pub fn swapped_pair(booth: Booth, swap: Swap) -> (Cousin, Cousin)? {
  claim (result is none) == (swap == :stay)
  claim if result is some((one, other)) {
    Int(one) < Int(other) and booth.swapped(swap).seat_of(one) == booth.seat_of(other)
  }

  if swap is :stay { return none }
  one = booth.seats[swap.first].cousin
  other = booth.seats[swap.second].cousin
  if one.is_taller_than(other) { (other, one) } else { (one, other) }
}

pub fn word_for(booth: Booth, swap: Swap) -> Text {
  if swapped_pair(booth, swap) is some((one, other)) { "{one.name}-{other.name}" } else { "stay" }
}

// The words that would play this strip again.
pub fn words_for(game: Strip) -> List<Text> {
  game.frames.map(frame => word_for(frame.booth, frame.swap))
}
