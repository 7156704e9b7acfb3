// What each command prints, when the real main runs on a simulated machine. What `play` does to the
// disk is in saving.tests.
import server/scenarios { CommandResult, read_file, run_command }
import ./model
import ./reader
import ./rules { Cousin }
import ./samples { Opening, Sample, model_of }

pub fn with_tool(scene: fn()) { scenarios.run(main, autostart: false, scene) }

test "deal shows the seats" with scenarios {
  with_tool(() => {
    expect run_command("deal 1") == CommandResult {
      stdout: """
        Deal 1, with heights from 1 (shortest) to 6:
          back    5 Edie    3 Cleo
          middle  6 Fitz    4 Dev
          front   1 Ada     2 Bo
                    camera

        """,
    }

    expect run_command("deal 67") == CommandResult {
      stdout: """
        Deal 67, with heights from 1 (shortest) to 6:
          back    3 Cleo    5 Edie
          middle  1 Ada     6 Fitz
          front   2 Bo      4 Dev
                    camera

        """,
    }
  })
}

test "deal shows the deal that was asked for" with scenarios {
  with_tool(() => {
    for number in 1..=deals.count {
      shown = run_command("deal {number}").stdout
      expect shown.starts_with("Deal {number},")
        and shown.contains(story.seating_plan(deals.deal(number)))
    }
  })
}

test "play tells the story of a win" with scenarios {
  with_tool(() => {
    expect run_command("play 1 dev-fitz cleo-fitz bo-cleo ada-cleo") == CommandResult {
      stderr: """
        Flash 1: Dev and Fitz swap. Seen: Ada, Dev, Edie, Bo and Fitz. Cleo is hidden.
        Flash 2: Cleo and Fitz swap. Seen: Ada, Dev, Edie, Bo and Fitz.
        Flash 3: Bo and Cleo swap. Seen: Ada, Dev, Edie, Bo and Fitz. Cleo comes back.
        Flash 4: Ada and Cleo swap. Seen: Cleo, Dev, Edie, Ada, Bo and Fitz.
          back    5 Edie    6 Fitz
          middle  4 Dev     2 Bo
          front   3 Cleo    1 Ada
        Six went in and six came out. You win.

        """,
    }
  })
}

test "play tells an unfinished game from a lost one" with scenarios {
  with_tool(() => {
    expect run_command("play 1 stay") == CommandResult {
      stderr: """
        Flash 1: Nobody moves. Seen: Ada, Fitz, Bo and Dev. Edie and Cleo are hidden.
          back    5 (Edie)  3 (Cleo)
          middle  6 Fitz    4 Dev
          front   1 Ada     2 Bo
        3 flashes to go. Cleo and Edie are holes. No picture of Cleo or Edie.

        """,
    }

    lost = run_command("play 1 d-f stay stay stay")
    expect lost.exit_code == 0
    expect lost.stderr.ends_with("""
      You lose. Cleo is a hole. No picture of Cleo.
      It went wrong at flash 2 (stay). Nothing could save Cleo.

      """)
  })
}

test "play explains a game that was lost at the last flash" with scenarios {
  with_tool(() => {
    lost = run_command("play 1 d-f c-f b-c stay")
    expect lost.exit_code == 0 and lost.stdout == ""
    expect lost.stderr.ends_with("\nIt went wrong at flash 4 (stay). Nothing could save Bo.\n")
  })
}

test "--birthday greets that cousin, and then tells the same story" with scenarios {
  with_tool(() => {
    for (plain, greeted, name) in [
      ("1 d-f c-f b-c a-c", "1 d-f c-f b-c a-c --birthday edie", "Edie"),
      ("1 d-f c-f b-c stay", "1 d-f c-f b-c stay --birthday CLEO", "Cleo"),
      ("50 stay stay stay stay", "50 --birthday F stay stay stay stay -o card.svg", "Fitz"),
      ("1", "1 --birthday a", "Ada"),
    ] {
      told = run_command("play {plain}").stderr
      expect run_command("play {greeted}")
        == CommandResult { stderr: "Happy birthday, {name}.\n{told}" }
    }
  })
}

test "--birthday takes a name or an initial, and the page is that cousin's" (
  number: deals.Number,
  opening: Opening,
  cousin: Cousin,
) with scenarios {
  with_tool(() => {
    sample = Sample(number, opening)
    name = model.names[Int(cousin)]
    for typed in [name.upper_ascii(), name[..1].lower_ascii()] {
      expect run_command("play {sample.arguments()} --birthday {typed} -o -") == CommandResult {
        stdout: album.svg(number, sample.game, cousin),
        stderr: "Happy birthday, {name}.\n{story.tell(sample.game, none)}\n",
      }
    }
  })
}

test "only play takes --birthday" with scenarios {
  with_tool(() => {
    refused = run_command("{each("hint 1", "deal 1", "solve 1", "check")} --birthday cleo")
    expect refused.exit_code == 2 and refused.stdout == "" and refused.stderr.contains("--birthday")
  })
}

// What `hint` prints. It has to succeed, say nothing else and leave no strip.
fn hinted(arguments: Str) -> Text {
  run = run_command("hint {arguments}")
  expect run.exit_code == 0 and run.stderr == "" and read_file("strip.svg") is none
  run.stdout
}

test "hint says whether the game can be won, or where it went wrong" with scenarios {
  with_tool(() => {
    expect hinted("1") == "You can still win.\nGood moves at flash 1: 4 of 8.\n"
    expect hinted("1 d-f c-f b-c a-c") == "You have already won.\n"
    expect hinted("1 stay ada-fitz") == """
      It went wrong at flash 1 (stay). You could save anyone, but not everyone.
      Go back to: play 1
      Good moves at flash 1: 4 of 8.

      """
  })
}

test "--nudge names a cousin and --tell gives the move, unless the game is won" with scenarios {
  with_tool(() => {
    expect hinted("10 --nudge") == "You can still win.\nGood moves at flash 1: 4 of 8.\nMove Bo.\n"
    expect hinted("16 --nudge --tell")
      == "You can still win.\nGood moves at flash 1: 2 of 8.\nTry cleo-edie.\n"
    expect hinted("16 --tell --nudge") == hinted("16 --tell")
    expect hinted("67 b-a f-e e-d --tell")
      == "You can still win.\nGood moves at flash 4: 1 of 8.\nTry dev-edie.\n"
    expect hinted("1 F-D d-a stay --tell") == """
      It went wrong at flash 2 (ada-dev). Nothing could save Ada or Cleo.
      Go back to: play 1 dev-fitz
      Good moves at flash 2: 1 of 8.
      Try cleo-fitz.

      """
    expect hinted("1 cleo-dev edie-fitz ada-edie bo-edie --nudge") == """
      It went wrong at flash 4 (bo-edie). Nothing could save Ada, Cleo or Dev.
      Go back to: play 1 cleo-dev edie-fitz ada-edie
      Good moves at flash 4: 1 of 8.
      Move Ada.

      """
    expect hinted("1 dev-fitz cleo-fitz bo-cleo ada-cleo --tell") == "You have already won.\n"
  })
}

test "doing what --tell says wins, in at most four moves" (number: deals.Number, opening: Opening)
    with scenarios {
  with_tool(() => {
    var typed = Sample(number, opening).arguments()
    for _ in 0..4 {
      told = hinted("{typed} --tell")
      if told == "You have already won.\n" { break }
      if told.contains("Go back") { typed = reader.between(told, "Go back to: play ", "\n") }
      typed.add(" {reader.between(told, "Try ", ".")}")
    }

    expect run_command("play {typed} -o -").stderr.ends_with("You win.\n")
  })
}

test "hint refuses what play refuses, in the same words" with scenarios {
  with_tool(() => {
    for arguments in [
      "",
      "0",
      "68",
      "1 stay stay stay stay stay",
      "1 stay a-e",
      "1 a-gus",
      "1 a-a",
      "1 ab",
    ] {
      refused = run_command("hint {arguments}")
      expect refused.exit_code == 2 and refused == run_command("play {arguments}")
    }
  })
}

test "solve prints each way to win on a line of its own" with scenarios {
  with_tool(() => {
    expect run_command("solve 30") == CommandResult {
      stdout: """
        ada-bo edie-fitz dev-fitz dev-fitz
        ada-bo edie-fitz dev-fitz dev-edie
        ada-bo edie-fitz cleo-edie cleo-edie

        """,
    }
  })
}

test "what solve prints wins when it's played" with scenarios {
  with_tool(() => {
    number = each(1, 30, 67)
    solutions = run_command("solve {number}").stdout
    expect not solutions.is_empty()
    for line in solutions.lines() {
      expect run_command("play {number} {line}").stderr.ends_with("You win.\n")
    }
  })
}

test "solve prints every way that the model finds to win, once each" with scenarios {
  set_time_limit(120s)
  with_tool(() => {
    for number in 1..=deals.count {
      ways = model_of(deals.deal(number)).ways_to_win(4).map(words => words.join(" "))
      solved = run_command("solve {number}")
      expect solved.exit_code == 0 and solved.stderr == ""
      expect solved.stdout.lines().map(line => "{line}").sorted() == ways.sorted()
    }
  })
}

test "check confirms the deals" with scenarios {
  with_tool(() => {
    expect run_command("check") == CommandResult {
      stdout: "All 67 deals can be won, and none without losing somebody for a while.\n",
    }
  })
}

test "a mistake is explained, and exits with 2" with scenarios {
  with_tool(() => {
    for (arguments, message) in [
      ("deal 0", "DEAL must be 1 to 67 (see --help)"),
      ("deal 68", "DEAL must be 1 to 67 (see --help)"),
      ("solve 68", "DEAL must be 1 to 67 (see --help)"),
      ("play 1 stay stay stay stay stay", "SWAPS: can't be more than four (see --help)"),
      ("play 1 stay a-e", "before flash 2: Ada and Edie aren't neighbours"),
      ("play 1 a-gus", "before flash 1: there's no cousin called \"gus\""),
      ("play 1 a-a", "before flash 1: Ada needs someone else to swap with"),
      ("play 1 ab", "before flash 1: write a swap as two names, such as ada-bo, or as stay"),
    ] {
      expect run_command(arguments) == CommandResult { exit_code: 2, stderr: "booth: {message}\n" }
    }
  })
}
