import ./deals
import ./rules { Swap }

test "any game can be drawn, with a caption for each picture" (
  number: deals.Number,
  plan: [Swap; 4],
  flashes: Flashes,
) {
  game = strip.play(deals.deal(number), plan[..flashes])
  page = svg(number, game)
  expect page.count("class=\"frame\"") == 4
  for frame in game.frames {
    expect page.contains("aria-label=\"{story.swap_sentence(frame)}")
  }

  expect page.contains("Who swaps next?") == (flashes < 4)
}

type Flashes = Int where 0 <= it <= 4
