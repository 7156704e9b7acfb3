// Booths and games for tests.
import ./deals
import ./model { Model }
import ./moves
import ./narrator { Account }
import ./rules { Booth, Cousin, Swap }
import ./strip { Strip }

// All 720 of them.
pub fn every_seating() -> List<Booth> {
  var booths = List<Booth>()
  for number in 0..6.pow(6) {
    var cousins = [Cousin.ada; 6]
    for seat in 0..6 { cousins[seat] = Cousin.all[number / 6.pow(seat) % 6] }
    if Booth.of(cousins) is some(found) { booths.push(found) }
  }

  booths
}

// The model of a game that starts from these seats.
pub fn model_of(start: Booth) -> Model {
  order = start.seats.map(sitter => Int(sitter.cousin))
  Model { lanes: [copy order[..3], copy order[3..]] }
}

// The swaps of a game that may not be over. A `solver.Plan` always has all four.
pub type Opening = List<Swap> where it.size <= 4

pub data Sample { deal: deals.Number, game: Strip }

pub fn Sample.new(deal: deals.Number, swaps: [Swap]) -> Sample {
  Sample { deal, game: strip.play(deals.deal(deal), swaps) }
}

// What a player types after `play` or `hint` for this game, as in "1 dev-fitz stay".
pub fn Sample.arguments(self) -> Text { (["{@deal}"] + moves.words_for(@game)).join(" ") }

pub fn Sample.account(self) -> Account {
  narrator.account(model_of(deals.deal(@deal)), @game.frames.map(frame => "{frame.swap.name}"))
}

// One game for each way that a game of any deal can stand: how many pictures it has, and who is a
// hole, has come back or is unseen. Random games would seldom be wins, or near misses.
pub fn every_ending() -> List<Sample> {
  var found = Map<List<Int>, Sample>()
  for deal in 1..=deals.count {
    collect_endings(edit found, deal, Strip.new(deals.deal(deal)))
  }

  found.values()
}

fn collect_endings(edit found: Map<List<Int>, Sample>, deal: deals.Number, game: Strip) {
  fates = Cousin.all.map(cousin => {
    2 * Int(game.now.sitter(cousin).paper) + if game.has_face_of(cousin) { 1 } else { 0 }
  })

  _ = found.get_or_insert_by(fates + [game.frames.size], () => Sample { deal, game })
  if game.frames.size == 4 { return }
  for swap in Swap.all {
    var next = copy game
    next.take_picture(swap)
    collect_endings(edit found, deal, next)
  }
}

// Every game of this deal that the model can still win, and every game one move on from those. Any
// other game is one of these that went wrong, with more moves after it.
pub fn every_turning(deal: deals.Number) -> List<Sample> {
  var found = List<Sample>(), waiting: List<Strip> = [Strip.new(deals.deal(deal))]
  while waiting.pop() is some(game) {
    sample = Sample { deal, game }
    found.push(sample)
    if game.frames.size == 4 or sample.account().mistake() is not none { continue }
    for swap in Swap.all {
      var next = copy game
      next.take_picture(swap)
      waiting.push(next)
    }
  }

  found
}
