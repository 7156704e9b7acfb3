import ./narrator { seat_label }
import ./samples { Sample, every_ending }

test "the story is the model's, however a game stands" {
  set_time_limit(120s)
  samples = every_ending()
  expect samples.size == 1083
  for sample in samples {
    account = sample.account()
    var expected = List<Text>()
    for index, flash in account.flashes {
      expected.push("Flash {index + 1}: {flash.swap} {flash.seen}{flash.changes}")
    }

    for (title, row) in [("back  ", 2), ("middle", 1), ("front ", 0)] {
      [left, right] = [0, 1].map(lane => {
        "{account.end.lanes[lane][row] + 1} {seat_label(account.end, lane, row)}"
      }) else panic("two lanes")

      expected.push("  {title}  {left.pad_end(10)}{right}")
    }

    expected.push(account.ending())
    if account.flashes.size == 4 and not account.end.is_won() {
      expected.push(account.blame(account.mistake() else panic("a lost game went wrong")))
    }

    expect tell(sample.game, none) == expected.join("\n")
  }
}
