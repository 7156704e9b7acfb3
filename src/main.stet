// The driver: reads the command line, and prints or saves what the other modules make.
import cli
import io
import system
import ./album
import ./deals
import ./moves
import ./saving
import ./solver
import ./story
import ./strip
import ./advice

// Six cousins, four flashes. Before each flash you may swap two neighbours. Anyone hidden behind a
// taller cousin becomes a hole, until a flash catches a shorter cousin's face through them. Get
// every face on the strip, and end with six solid children.
type Command =
  // show who sits where in a deal, from 1 to 67
  | deal(deal: deals.Number)
  // draw the strip for swaps like ada-bo or stay
  | play(deal: deals.Number, swaps: Swaps, PlayOptions)
  // say if you can win, or where it went wrong
  | hint(deal: deals.Number, swaps: Swaps, Help)
  // list every way to win a deal
  | solve(deal: deals.Number)
  // confirm that every deal can be won, and only by losing somebody
  | check

type Swaps = List<Text> where it.size <= strip.flash_count, "can't be more than four"

data PlayOptions {
  out: cli.FileOrDash?,  // where to write the SVG, if not strip.svg
  birthday: Text?,       // the cousin who gets a greeting and a party hat
}

data Help {
  nudge: Bool,  // name the shorter cousin of the best move
  tell: Bool,   // give the best move
}

Command is cli.Cli
Help is cli.Cli
PlayOptions is cli.Cli { out as "-o --out FILE", birthday as "--birthday NAME" }

fn show_deal(number: deals.Number) -> u8 {
  Console.print("Deal {number}, with heights from 1 (shortest) to 6:")
  Console.print("{story.seating_plan(deals.deal(number))}            camera")
  0
}

fn refuse(message: Str) -> u8 { io.report(2, "booth: {system.unquoted_line(message)}") }

fn play(number: deals.Number, swaps: Swaps, options: PlayOptions) -> u8 {
  birthday = options.birthday.map(name => moves.parse_cousin(name)) catch problem {
    return refuse("--birthday: {problem.message()}")
  }

  game = moves.play_words(deals.deal(number), swaps) catch bad { return refuse(bad.message()) }
  saving.save(album.svg(number, game, birthday), options.out) catch failure {
    return io.report(3, "booth: {failure.message}")
  }

  // This goes to standard error, so that it can't end up in a printed SVG.
  io.print_error(story.tell(game, birthday))
  0
}

table spoiler(tell: Bool, nudge: Bool) -> advice.Spoiler {
  true  | _     => :whole_move
  false | true  => :cousin
  false | false => :nothing
}

fn hint(number: deals.Number, swaps: Swaps, help: Help) -> u8 {
  claim never uses files

  game = moves.play_words(deals.deal(number), swaps) catch bad { return refuse(bad.message()) }
  Console.print(advice.hint(number, game, spoiler(help.tell, help.nudge)))
  0
}

fn solve(number: deals.Number) -> u8 {
  start = deals.deal(number)
  for plan in solver.winning_plans(start) {
    Console.print(moves.words_for(strip.play(start, plan)).join(" "))
  }

  0
}

fn check() -> u8 {
  // It passes exactly when every deal is fair, so it can't leave one out.
  claim (result == 0) == every number: deals.Number { solver.is_fair(deals.deal(number)) }

  for number in 1..=deals.count {
    match solver.judge(deals.deal(number)) {
      :fair => {}
      :unwinnable => return io.report(1, "booth: deal {number} can't be won")
      :needs_no_loss => return io.report(1, "booth: deal {number} can be won with nobody lost")
    }
  }

  Console.print("All {deals.count} deals can be won, and none without losing somebody for a while.")
  0
}

fn main() -> u8 {
  command = cli.read<Command>("booth") catch e { return cli.report(e) }
  match command {
    :deal(number) => show_deal(number)
    :play(number, swaps, options) => play(number, swaps, options)
    :hint(number, swaps, help) => hint(number, swaps, help)
    :solve(number) => solve(number)
    :check => check()
  }
}
