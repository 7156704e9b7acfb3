import ./deals
import ./model
import ./samples { Sample, every_turning }
import ./solver

test "the hint is the model's, for every good move and every first mistake of every deal" {
  set_time_limit(120s)
  deal = each(1..=deals.count)
  for sample in every_turning(deal) {
    account = sample.account()
    plain = account.hint(deal).join("\n")
    expect hint(deal, sample.game) == plain
    if plain == "You have already won." {
      expect hint(deal, sample.game, :cousin) == plain
        and hint(deal, sample.game, :whole_move) == plain
      continue
    }

    best = account.best_move()
    shorter =
      model.names.first_where(name => best.contains(name.lower_ascii())) else panic("a swap")
    expect hint(deal, sample.game, :cousin) == "{plain}\nMove {shorter}."
    expect hint(deal, sample.game, :whole_move) == "{plain}\nTry {best}."
  }
}

test "what's played after a mistake changes neither the hint nor the blame in the story" (
  deal: deals.Number,
  choice: u8,
  later: [Swap; 4],
) {
  start = deals.deal(deal)
  win = solver.winning_plans(start)[0]
  game = strip.play(start, win[..choice % 4] + later[choice % 4..])
  index = Sample { deal, game }.account().mistake() else return
  told = hint(deal, strip.play(start, game.swaps()[..index + 1]), :whole_move)
  for size in index + 1..=4 {
    expect hint(deal, strip.play(start, game.swaps()[..size]), :whole_move) == told
  }

  expect story.tell(game, none).lines().last() == told.lines().first()
}
