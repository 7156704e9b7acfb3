import ./deals
import ./moves
import ./rules { Swap }

test "any game can be drawn, with a caption for each picture" (
  number: deals.Number,
  plan: [Swap; 4],
  flashes: Flashes,
) {
  game = strip.play(deals.deal(number), plan[..flashes])
  page = svg(number, game)
  expect page.count("class=\"frame\"") == 4
  for frame in game.frames {
    expect page.contains("aria-label=\"{story.swap_sentence(frame)}")
  }

  expect page.contains("Who swaps next?") == (flashes < 4)
  expect page.contains("class=\"note\"") == (game.outcome() is :lost)
}

type Flashes = Int where 0 <= it <= 4

fn subset(bits: Int) -> List<Cousin> { Cousin.all.filter(cousin => (bits >> Int(cousin)) % 2 == 1) }

test "every note that the mother could write fits on her paper" {
  // Fitz is the tallest, so he's always seen and never a hole.
  for holes in 0..32 {
    for unseen in 0..32 {
      expect note_lines(subset(holes), subset(unseen)).size <= note_line_count
    }
  }
}

test "somebody who comes back at the last flash has the new smile in the line-up" {
  game = moves.play_words(deals.seated("ABC DEF"), ["stay", "b-c", "b-c", "a-b"])
  expect not photo_strip(game).text().contains("changed-smile")
  expect line_up(game).text().count("changed-smile") == 1
  expect svg(1, game).contains("Bo has a new smile.")
}

test "the line-up shows holes as holes, and no face that the strip lacks" (
  number: deals.Number,
  plan: [Swap; 4],
) {
  game = strip.play(deals.deal(number), plan)
  drawn = line_up(game).into_text()
  for cousin in Cousin.all {
    is_hole = game.holes().has(cousin)
    expect drawn.contains("hole {cousin.name}") == is_hole
    expect drawn.contains("solid {cousin.name}") == not (is_hole or game.unseen().has(cousin))
  }
}
