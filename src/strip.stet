// A game: up to four pictures, and whether they add up to a win.
import ./rules { Booth, Cousin, Paper, Swap }

pub const flash_count = 4

// `booth` is as it was when the flash went, which is after the swap.
pub data Frame { swap: Swap, booth: Booth }

// `now` is the booth as the last flash left it.
pub type Strip {
  pub readonly start: Booth,
  pub readonly frames: List<Frame>,
  pub readonly now: Booth,
}
  claim @frames.size <= flash_count

pub type Outcome = unfinished | won | lost

pub fn Strip.new(start: Booth) -> Strip { Strip { start, frames: [], now: start } }

pub fn Strip.swaps(self) -> List<Swap> { @frames.map(frame => frame.swap) }

pub fn Strip.take_picture(edit self, swap: Swap) {
  require @frames.size < flash_count

  claim @frames == old @frames + [Frame { swap, booth: (old @now).swapped(swap) }]
  claim @now == (old @now).swapped(swap).flashed()
  claim @start == old @start

  booth = @now.swapped(swap)
  @frames.push(Frame { swap, booth })
  @now = booth.flashed()
}

// Whether this is the game that starts from `start`: each picture is taken after its own swap, of
// the booth as the flash before left it.
pub spec fn Strip.is_played_from(self, start: Booth) -> Bool {
  @start == start and @now == @booth_before(@frames.size, start) and every index, frame in @frames {
    frame.booth == @booth_before(index, start).swapped(frame.swap)
  }
}

pub spec fn Strip.booth_before(self, index: Int, start: Booth) -> Booth {
  if @frames.get(index - 1) is some(previous) { previous.booth.flashed() } else { start }
}

pub fn play(start: Booth, plan: [Swap]) -> Strip {
  require plan.size <= flash_count

  claim result.frames.size == plan.size
  claim every index, swap in plan { result.frames[index].swap == swap }
  claim result.is_played_from(start)

  var strip = Strip.new(start)
  for swap in plan { strip.take_picture(swap) }
  strip
}

// However a game was put together, it's the one that `play` gives for its swaps.
pub proof fn swaps_decide_the_game(start: Booth, game: Strip) {
  require game.is_played_from(start)

  claim game == play(start, game.frames.map(frame => frame.swap))
}

pub fn Strip.has_face_of(self, cousin: Cousin) -> Bool {
  @frames.any(frame => frame.booth.sight(frame.booth.seat_of(cousin)) is :seen)
}

spec fn Strip.pictures(self, cousin: Cousin) -> Bool {
  any frame in @frames {
    any seat in 0..6 {
      frame.booth.seats[seat].cousin == cousin and frame.booth.sight(seat) == :seen
    }
  }
}

// Whether this cousin is solid now, with their face on the strip.
pub fn Strip.saves(self, cousin: Cousin) -> Bool {
  claim result == (paper_of(@now, cousin) != :hole and @pictures(cousin))

  @now.sitter(cousin).is_solid() and @has_face_of(cousin)
}

pub fn Strip.outcome(self) -> Outcome {
  claim (result is :unfinished) == (@frames.size < 4)
  claim (result is :won)
    == (@frames.size == 4
      and every sitter in @now.seats { sitter.paper != :hole and @pictures(sitter.cousin) })

  if @frames.size < flash_count { return :unfinished }
  if @now.seats.all(sitter => sitter.is_solid() and @has_face_of(sitter.cousin)) {
    :won
  } else {
    :lost
  }
}

// Whether anyone has been a hole, even if they came back.
pub fn Strip.loses_somebody(self) -> Bool {
  claim result == any frame in @frames {
    any seat in 0..6 { frame.booth.sight(seat) == :hidden }
  }

  @frames.any(frame => not frame.booth.who_is(:hidden).is_empty())
}

// Those who are holes now, shortest first.
pub fn Strip.holes(self) -> List<Cousin> {
  claim every sitter in @now.seats { result.has(sitter.cousin) == (sitter.paper == :hole) }

  Cousin.all.filter(cousin => not @now.sitter(cousin).is_solid())
}

// Those whose faces aren't on the strip, shortest first.
pub fn Strip.unseen(self) -> List<Cousin> {
  claim every cousin: Cousin { result.has(cousin) == not @pictures(cousin) }

  Cousin.all.filter(cousin => not @has_face_of(cousin))
}

// A loss always leaves its mark, and nobody is marked without one: whoever ends as a hole or with
// the new smile is missing from some picture, and everyone else is in them all.
pub proof fn only_the_lost_are_marked(start: Booth, plan: [Swap], cousin: Cousin) {
  require plan.size <= flash_count
  require paper_of(start, cousin) == :uncut

  spec game = play(start, plan)
  claim (paper_of(game.now, cousin) == :uncut)
    == every frame in game.frames { shows(frame.booth, cousin) }

  if plan.size > 0 { one_turn(start, plan[0], cousin) }
  if plan.size > 1 { one_turn(game.frames[0].booth.flashed(), plan[1], cousin) }
  if plan.size > 2 { one_turn(game.frames[1].booth.flashed(), plan[2], cousin) }
  if plan.size > 3 { one_turn(game.frames[2].booth.flashed(), plan[3], cousin) }
}

proof fn one_turn(before: Booth, swap: Swap, cousin: Cousin) {
  claim (paper_of(before.swapped(swap).flashed(), cousin) == :uncut)
    == (paper_of(before, cousin) == :uncut and shows(before.swapped(swap), cousin))
}

spec fn paper_of(booth: Booth, cousin: Cousin) -> Paper { booth.seats[booth.seat_of(cousin)].paper }
spec fn shows(booth: Booth, cousin: Cousin) -> Bool { booth.sight(booth.seat_of(cousin)) == :seen }
