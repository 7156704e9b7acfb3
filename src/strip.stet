// A game: up to four pictures, and whether they add up to a win.
import ./rules { Booth, Cousin, Swap }

pub const flash_count = 4

// `booth` is as it was when the flash went, which is after the swap.
pub data Frame { swap: Swap, booth: Booth }

// `now` is the booth as the last flash left it.
pub type Strip { pub readonly frames: List<Frame>, pub readonly now: Booth }
  claim @frames.size <= flash_count

pub type Outcome = unfinished | won | lost

pub fn Strip.new(start: Booth) -> Strip { Strip { frames: [], now: start } }

pub fn Strip.take_picture(edit self, swap: Swap) {
  require @frames.size < flash_count

  claim @frames == old @frames + [Frame { swap, booth: (old @now).swapped(swap) }]
  claim @now == (old @now).swapped(swap).flashed()

  booth = @now.swapped(swap)
  @frames.push(Frame { swap, booth })
  @now = booth.flashed()
}

pub fn play(start: Booth, plan: [Swap]) -> Strip {
  require plan.size <= flash_count

  var strip = Strip.new(start)
  for swap in plan { strip.take_picture(swap) }
  strip
}

pub fn Strip.has_face_of(self, cousin: Cousin) -> Bool {
  @frames.any(frame => frame.booth.sight(frame.booth.seat_of(cousin)) is :seen)
}

spec fn Strip.pictures(self, cousin: Cousin) -> Bool {
  any frame in @frames {
    any seat in 0..6 {
      frame.booth.seats[seat].cousin == cousin and frame.booth.sight(seat) == :seen
    }
  }
}

pub fn Strip.outcome(self) -> Outcome {
  claim (result is :unfinished) == (@frames.size < 4)
  claim (result is :won)
    == (@frames.size == 4
      and every sitter in @now.seats { sitter.paper != :hole and @pictures(sitter.cousin) })

  if @frames.size < flash_count { return :unfinished }
  if @now.seats.all(sitter => sitter.is_solid() and @has_face_of(sitter.cousin)) {
    :won
  } else {
    :lost
  }
}

// Whether anyone has been a hole, even if they came back.
pub fn Strip.loses_somebody(self) -> Bool {
  @frames.any(frame => not frame.booth.who_is(:hidden).is_empty())
}

// Those who are holes now, shortest first.
pub fn Strip.holes(self) -> List<Cousin> {
  Cousin.all.filter(cousin => not @now.seats[@now.seat_of(cousin)].is_solid())
}

// Those whose faces aren't on the strip, shortest first.
pub fn Strip.unseen(self) -> List<Cousin> { Cousin.all.filter(cousin => not @has_face_of(cousin)) }
