import ./deals { seated }
import ./model

test "the words for a game play the same game" (number: deals.Number, plan: [Swap; 4]) {
  game = strip.play(deals.deal(number), plan)
  again = play_words(deals.deal(number), words_for(game))
  expect again.frames == game.frames and again.now == game.now
}

// The claims take `parse_cousin` on trust.
test "each cousin is known by their name and their initial, and by nothing in between" {
  for height, name in model.names {
    for size in 1..=name.size {
      for typed in [name[..size].lower_ascii(), name[..size].upper_ascii(), "{name[..size]}"] {
        if size == 1 or size == name.size {
          expect Int(parse_cousin(typed)) == height
        } else {
          expect parse_cousin(typed) fails :unknown_name(_)
        }
      }
    }
  }
}

test "names and initials are read in either order and either case" {
  expect parse_swap(seated("ABC DEF"), each("bo-edie", "Edie-Bo", "b-e", "E-bo")) == :middle_row
  expect parse_swap(seated("ABC DEF"), each("stay", "STAY")) == :stay
}

test "neighbours aren't diagonal, two rows apart, or at opposite ends of the two lanes" {
  expect parse_swap(seated("ABC DEF"), each("a-e", "a-c", "c-d")) fails :apart(_, _)
}

test "other words are refused" {
  expect parse_swap(seated("ABC DEF"), each("", "ab", "ada")) fails :not_a_swap
  expect parse_swap(seated("ABC DEF"), each("-", "a-", "a-b-c", "é-a", "ad-b")) fails :unknown_name(
    _
  )
  expect parse_swap(seated("ABC DEF"), "ada-a") fails :same_cousin(:ada)
}

test "a swap has to suit the seats as they are by then" {
  expect play_words(seated("ABC DEF"), ["a-b", "a-c"]).now.seat_of(:ada) == 2
  expect play_words(seated("ABC DEF"), ["a-b", "b-c"]) fails BadMove { flash: 2, .. }
}
