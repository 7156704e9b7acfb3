// What `play` does to the files of a simulated machine.
import server/scenarios { CommandResult, main_host, run_command, write_file }
import ./album
import ./deals
import ./main { with_tool }
import ./moves
import ./samples { Opening, Sample }
import ./story

// The working folder is /here, and /papers is beside it.
table Place | path: Text {
  strip     | "/here/strip.svg"
  notes     | "/here/notes.txt"
  essay     | "/papers/essay.txt"
  papers    | "/papers"
  nowhere   | "/nowhere/strip.svg"
}

type Thing = nothing | file | folder | link(Place)

fn put(thing: Thing, place: Place) {
  at = system.any_path(place.path)
  main_host().run_function(() => {
    io.make_folders("/papers")
    match thing {
      :nothing => {}
      :file => io.save(at, "my {place.name}")
      :folder => io.make_folders(at)
      :link(target) => file_details.make_symlink(system.any_path("..{target.path}"), at)
    }
  })
}

// Every path on the disk, with what it holds or where it leads.
fn whole_disk() -> Map<Text, Text> {
  main_host().run_function(() => {
    root = io.Folder.open_to_read("/")
    Map.of(root.walk("", _ => true), entry => {
      held: Text = match entry.stat.kind {
        :file => root.read_text(entry.name)
        :link => "a link to {file_details.link_target_in(root, entry.name).utf8_lossy()}"
        else => "a {entry.stat.kind}"
      }

      ("/{entry.name}", held)
    })
  })
}

// Runs a command that has to leave the whole disk as it was.
fn run_without_writing(command: Str) -> CommandResult {
  before = whole_disk()
  run = run_command(command)
  expect whole_disk() == before
  run
}

test "play writes the file that's named, or else strip.svg, and leaves the rest" with scenarios {
  (arguments, out, earlier) = each(
    ("1 d-f", "strip.svg", "mine.svg"),
    ("1 d-f", "strip.svg", "strip.svg"),
    ("1 d-f -o mine.svg", "mine.svg", "notes.txt"),
    ("1 d-f c-f b-c a-c --birthday edie -o card.svg", "card.svg", "strip.svg"),
    ("50 stay stay stay stay -o strip.svg", "strip.svg", "strip.svg"),
    ("1 d-f -o papers/card.svg", "papers/card.svg", "strip.svg/essay.txt"),
  )
  with_tool(() => {
    write_file(earlier, "earlier")
    write_file("papers/essay.txt", "my essay")
    printed = run_without_writing("play {arguments} -o -")
    expect printed.stdout.starts_with("<svg ") and printed.stdout.ends_with("</svg>\n")

    var expected = whole_disk()
    expected["/here/{out}"] = printed.stdout
    expect run_command("play {arguments}") == CommandResult { stderr: printed.stderr }
    expect whole_disk() == expected
  })
}

test "without -o, play changes strip.svg itself or nothing, whatever is on the disk" (
  target: Place,
  at_notes: Thing,
  at_essay: Thing,
  number: deals.Number,
  opening: Opening,
) with scenarios {
  sample = Sample(number, opening)
  at_strip = each<Thing>(:nothing, :file, :folder, :link(target))
  with_tool(() => {
    put(at_strip, :strip)
    put(at_notes, :notes)
    put(at_essay, :essay)
    var expected = whole_disk()
    played = run_command("play {sample.arguments()}")
    match at_strip {
      :nothing | :file => {
        expect played == CommandResult { stderr: "{story.tell(sample.game, none)}\n" }
        expected[Place.strip.path] = album.svg(number, sample.game, none)
      }
      :folder => expect played.exit_code == 3
      :link(_) => expect played == CommandResult {
        exit_code: 3,
        stderr: "booth: strip.svg is a link, so use -o to name the file to write\n",
      }
    }

    expect whole_disk() == expected
  })
}

test "if --birthday is given twice, the page that's saved is the last cousin's" with scenarios {
  with_tool(() => {
    game = moves.play_words(deals.deal(67), ["a-b", "e-f", "d-e", "d-e"])
    page = album.svg(67, game, :bo)
    expect page.contains("Happy birthday, Bo.") and not page.contains("Happy birthday, Ada.")

    var expected = whole_disk()
    expected[Place.strip.path] = page
    played = run_command("play 67 a-b e-f d-e d-e --birthday ada --birthday bo")
    expect played.exit_code == 0 and played.stdout == "" and played.stderr.ends_with("You win.\n")
    expect whole_disk() == expected
  })
}

test "only play writes a file" with scenarios {
  with_tool(() => {
    for command in ["deal 67", "solve 30", "check", "hint 67 b-a f-e e-d --tell"] {
      expect run_without_writing(command).exit_code == 0
    }

    expect run_without_writing("deal 68").exit_code == 2
  })
}

test "a refused name or swap writes no file, and changes none" with scenarios {
  with_tool(() => {
    write_file("strip.svg", "an earlier strip")
    for (arguments, message) in [
      ("1 dev-fitz --birthday zoe", "--birthday: there's no cousin called \"zoe\""),
      ("1 --birthday Cle -o card.svg", "--birthday: there's no cousin called \"Cle\""),
      ("1 --birthday a-b -o -", "--birthday: there's no cousin called \"a-b\""),
      ("1 --birthday=", "--birthday: there's no cousin called \"\""),
      ("1 ada-edie --birthday stay", "--birthday: there's no cousin called \"stay\""),
      ("1 ada-edie --birthday bo", "before flash 1: Ada and Edie aren't neighbours"),
      ("1 a-e", "before flash 1: Ada and Edie aren't neighbours"),
      ("1 stay stay stay stay stay", "SWAPS: can't be more than four (see --help)"),
    ] {
      expect run_without_writing("play {arguments}")
        == CommandResult { exit_code: 2, stderr: "booth: {message}\n" }
    }
  })
}

test "a strip that can't be written exits with 3" with scenarios {
  with_tool(() => {
    expect run_without_writing("play 1 -o nowhere/strip.svg") == CommandResult {
      exit_code: 3,
      stderr: "booth: can't write the strip: \"nowhere/strip.svg\": no such file or folder\n",
    }
  })
}

test "a folder called strip.svg is left alone, and a wrong swap is refused first" with scenarios {
  with_tool(() => {
    write_file("strip.svg/essay.txt", "my essay")
    expect run_without_writing("play 1") == CommandResult {
      exit_code: 3,
      stderr: "booth: can't write the strip: \"strip.svg\": it's a folder\n",
    }

    expect run_without_writing("play 1 ada-edie") == CommandResult {
      exit_code: 2,
      stderr: "booth: before flash 1: Ada and Edie aren't neighbours\n",
    }
  })
}

test "a link that's put at strip.svg while play is saving isn't followed" with scenarios {
  // The disk swaps the name just before one of play's lookups, and fails the test if play is
  // fooled.
  (lookup, trick) = (each(0..=24), each(0..6))
  with_tool(() => {
    put(each(Thing.nothing, Thing.file), :strip)
    main_host().edit_disk(disk => disk.simulate_swap_attack("/here", 6 * lookup + trick))
    played = run_command("play 1")
    if main_host().edit_disk(disk => disk.was_swapped()) {
      expect lookup < 24  // Otherwise there may be later lookups to try.
    } else {
      expect played.exit_code == 0
    }
  })
}

test "a link at strip.svg hides no mistake, and doesn't stop an -o for elsewhere" with scenarios {
  with_tool(() => {
    mistakes = ["play 68", "play 1 --birthday zoe", "play 1 ada-edie"]
    (refusals, printed) = (mistakes.map(typed => run_command(typed)), run_command("play 1 -o -"))
    put(:file, :essay)
    put(:link(each(Place.all)), :strip)
    var expected = whole_disk()
    expect refusals.all(refusal => refusal.exit_code == 2)
    expect mistakes.map(typed => run_command(typed)) == refusals
    expect run_command("play 1 -o -") == printed
    expect run_command("play 1 -o card.svg") == CommandResult { stderr: printed.stderr }
    expected["/here/card.svg"] = printed.stdout
    expect whole_disk() == expected
  })
}

test "-o strip.svg follows a link, to a file or to a free name" with scenarios {
  with_tool(() => {
    put(each(Thing.nothing, Thing.file), :essay)
    put(:link(:essay), :strip)
    var expected = whole_disk()
    expect run_command("play 1 -o strip.svg").exit_code == 0
    expected[Place.essay.path] = run_command("play 1 -o -").stdout
    expect whole_disk() == expected
  })
}
