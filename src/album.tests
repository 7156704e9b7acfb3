import ./deals
import ./moves
import ./model { Model }
import ./narrator { Account, seat_label }
import ./reader
import ./rules
import ./samples { Opening, Sample, every_ending, every_turning }
import ./solver { Plan }

test "any game can be drawn, with a caption for each picture" (
  number: deals.Number,
  opening: Opening,
) {
  game = strip.play(deals.deal(number), opening)
  page = svg(number, game, none)
  expect page.count("class=\"frame\"") == 4
  for frame in game.frames {
    expect page.contains("aria-label=\"{story.swap_sentence(frame)}")
  }

  expect page.contains("Who swaps next?") == (opening.size < 4)
  expect page.contains("class=\"note\"") == (game.outcome() is :lost)
  expect page.contains("class=\"cross\"") == (game.outcome() is :lost)
}

fn subset(bits: Int) -> List<Cousin> { Cousin.all.filter(cousin => (bits >> Int(cousin)) % 2 == 1) }

test "every note that the mother could write fits on her paper" {
  // Fitz is the tallest, so he's always seen and never a hole.
  for holes in 0..32 {
    for unseen in 0..32 {
      for flash in 1..=4 {
        expect note_lines(subset(holes), subset(unseen), flash).size <= note_line_count
      }
    }
  }
}

test "somebody who comes back at the last flash has the new smile in the line-up" {
  game = moves.play_words(deals.seated("ABC DEF"), ["stay", "b-c", "b-c", "a-b"])
  expect not photo_strip(game, none).text().contains("changed-smile")
  expect line_up(game, none).text().count("changed-smile") == 1
  expect svg(1, game, none).contains("Bo has a new smile.")
}

test "the line-up shows holes as holes, and no face that the strip lacks" (
  number: deals.Number,
  plan: Plan,
) {
  game = strip.play(deals.deal(number), plan)
  drawn = line_up(game, none).into_text()
  for cousin in Cousin.all {
    is_hole = game.holes().has(cousin)
    expect drawn.contains("hole {cousin.name}") == is_hole
    expect drawn.contains("solid {cousin.name}") == not (is_hole or game.unseen().has(cousin))
  }
}

test "the pictures are side by side in order, and a frame with no flash has nobody in it" {
  flashes = each(0..=4)
  game =
    moves.play_words(deals.deal(1), ["d-f", "c-f", "b-c", "a-c"].map(word => "{word}")[..flashes])
  windows = reader.windows(svg(1, game, none))
  expect windows.size == 4
  expect windows[0].left > 0 and windows[3].right < page_width
  for index, window in windows {
    expect window.right - window.left == photo.width and window.bottom - window.top == photo.height
    expect window.top == windows[0].top
    if index > 0 { expect window.left > windows[index - 1].right }
    if game.frames.get(index) is some(frame) {
      expect window.markup.trim() == photo.picture(frame.booth, none).text()
    } else {
      expect not window.markup.contains("<path")
    }
  }
}

// Each lane from the back, as it's written from the top down.
fn lanes_in_words(booth: Model) -> List<Text> {
  [0, 1].map(lane => [2, 1, 0].map(row => seat_label(booth, lane, row)).join(" "))
}

fn expected_caption(account: Account, index: Int) -> List<Text> {
  if account.flashes.get(index) is some(flash) {
    return lanes_in_words(flash.booth) + [flash.swap + flash.changes]
  }

  if index == account.flashes.size { lanes_in_words(account.end) + ["Who swaps next?"] } else { [] }
}

const key_words = "From shortest to tallest, they are Ada, Bo, Cleo, Dev, Edie and Fitz. "
  + "A name in brackets is a hole. Dashes outline a hole that is behind a taller, solid cousin. "
  + "A hole turns gold, and comes back, when a face is caught through it."

fn expected_footer(account: Account) -> List<Text> {
  if account.flashes.size < 4 { return [account.ending(), key_words] }
  if not account.end.is_won() {
    holes = account.holes().map(child => Cousin.all[child])
    unseen = account.unseen().map(child => Cousin.all[child])
    mistake = account.mistake() else panic("a lost game went wrong")
    return model.names + [mother.note(holes, unseen, mistake + 1).join(" ")]
  }

  smiles =
    narrator.remark(account.end.came_back.keys().sorted(), "has a new smile", "have new smiles")
  model.names + ["Six went in and six came out.", "{smiles.trim()}"]
}

test "every word on the page is the model's, and is under the picture that it's about" {
  set_time_limit(120s)
  for sample in every_ending() {
    account = sample.account()
    page = svg(sample.deal, sample.game, none)
    written = reader.writings(page).sorted_by(writing => writing.x)
    windows = reader.windows(page)
    heading = written.filter(writing => writing.y < windows[0].top).map(writing => writing.text)
    expect heading == ["Six Went Into the Booth", "deal {sample.deal}"]
    foot = written.filter(writing => writing.y >= footer_top).map(writing => writing.text)
    expect foot == expected_footer(account)

    var count = heading.size + foot.size
    for index, window in windows {
      caption = written.filter(writing => {
        window.left <= writing.x < window.right and window.bottom < writing.y < footer_top
      })

      expect caption.map(writing => writing.text) == expected_caption(account, index)
      count += caption.size
    }

    expect count == written.size
  }
}

test "a birthday adds its greeting between the title and the deal's number, and no other words" {
  set_time_limit(120s)
  for index, sample in every_ending() {
    page = svg(sample.deal, sample.game, Cousin.all[index % 6])
    var written = reader.writings(page)
    greeting = written.remove(1)
    expect written == reader.writings(svg(sample.deal, sample.game, none))
    expect greeting.text == "Happy birthday, {model.names[index % 6]}."
    expect written[0].x < greeting.x < written[1].x and greeting.y == written[0].y
  }
}

test "the line-up shows each cousin as the model leaves them" {
  set_time_limit(120s)
  for sample in every_ending().filter(sample => sample.game.frames.size == 4) {
    end = sample.account().end
    drawn = footer(sample.game, none).into_text()
    for child, cousin in Cousin.all {
      is_solid = not end.holes.has(child)
      is_facing = is_solid and end.faces.has(child)
      for (paper, came_back) in [(rules.Paper.uncut, false), (rules.Paper.mended, true)] {
        is_drawn = drawn.contains(figures.solid(rules.Sitter { cousin, paper }).text())
        expect is_drawn == (is_facing and end.came_back.has(child) == came_back)
      }

      expect drawn.contains(figures.turned_away(cousin).text()) == is_solid
    }
  }
}

// For each picture and then the foot of the page, how many hats it has.
fn hat_counts(page: Str) -> List<Int> {
  counts = reader.windows(page).map(window => window.markup.count("class=\"hat\""))
  counts + [page.count("class=\"hat\"") - counts.sum()]
}

test "the hat goes when its wearer is lost, and comes back with them" {
  for (words, birthday, counts) in [
    ("d-f c-f b-c a-c", Cousin.edie, [1, 1, 1, 1, 1]),
    ("d-f c-f b-c stay", Cousin.cleo, [0, 0, 0, 1, 1]),
    ("d-f c-f b-c stay", Cousin.bo, [1, 1, 1, 0, 0]),
    ("", Cousin.ada, [0, 0, 0, 0, 0]),
  ] {
    game = moves.play_words(deals.deal(1), words.words().map(word => "{word}"))
    expect hat_counts(svg(1, game, birthday)) == counts
    expect hat_counts(svg(1, game, none)) == [0, 0, 0, 0, 0]
  }
}

test "a picture has a hat exactly when the model sees the birthday cousin" (
  deal: deals.Number,
  opening: Opening,
  birthday: Cousin,
) {
  game = strip.play(deals.deal(deal), opening)
  account = Sample { deal, game }.account()
  var expected = [0; 5]
  for index, flash in account.flashes {
    if flash.seen.contains(model.names[Int(birthday)]) { expected[index] = 1 }
  }

  if opening.size == 4 and not account.end.holes.has(Int(birthday)) { expected[4] = 1 }
  expect hat_counts(svg(deal, game, birthday)) == expected
}

test "in the line-up, the birthday cousin has the only hat, unless the model leaves them a hole" {
  set_time_limit(120s)
  worn = hat.draw(:upright).into_text()
  for sample in every_ending().filter(sample => sample.game.frames.size == 4) {
    end = sample.account().end
    plain = footer(sample.game, none).into_text()
    expect not plain.contains(worn)
    for child, cousin in Cousin.all {
      figure = if end.faces.has(child) {
        paper: rules.Paper = if end.came_back.has(child) { :mended } else { :uncut }
        figures.solid(rules.Sitter { cousin, paper }).into_text()
      } else {
        figures.turned_away(cousin).into_text()
      }

      expected = if end.holes.has(child) { plain } else { plain.replace(figure, figure + worn) }
      expect footer(sample.game, cousin).text() == expected
      expect expected.contains(worn) == not end.holes.has(child)
    }
  }
}

test "the cross, the note and the story blame the model's flash, once the game is over" {
  set_time_limit(120s)
  var blamed = Set<Int>()
  for sample in every_turning(each(1, 30, 67)) {
    index = sample.account().mistake() else {
      expect reader.crosses(svg(sample.deal, sample.game, none)).is_empty()
      continue
    }

    var game = copy sample.game
    while game.frames.size < 4 {
      expect not svg(sample.deal, game, none).contains("wrong")
        and reader.crosses(svg(sample.deal, game, none)).is_empty()
      game.take_picture(:stay)
    }

    page = svg(sample.deal, game, none)
    window = reader.windows(page)[index]
    [(x, y)] = reader.crosses(page) else panic("a lost game has one cross")
    expect window.left < x < window.right and window.bottom < y < window.bottom + border
    expect page.contains("wrong in the {["first", "second", "third", "fourth"][index]} picture.")
    expect story.tell(game, none).contains("wrong at flash {index + 1} ")
    _ = blamed.add(index)
  }

  expect blamed.size == 4
}

test "an unfinished page has the key, and nothing but handwriting in its foot" (
  number: deals.Number,
  opening: Opening,
) {
  game = strip.play(deals.deal(number), opening)
  expect svg(number, game, none).contains(key_words) == (opening.size < 4)
  if opening.size == 4 { return }
  drawn = footer(game, none).into_text()
  letters = (story.ending(game) + key_words).replace(" ", "").size
  expect drawn.ends_with(key().text())
  expect drawn.count("<") == letters + 2 * drawn.count("aria-label")
}
