import ./deals { seated }
import ./model { Model }
import ./samples { every_seating, model_of }

test "a line in order of height wins by sitting still, but only after four flashes" {
  expect play(seated("ABC DEF"), [:stay, :stay, :stay]).outcome() == :unfinished
  strip = play(seated("ABC DEF"), [:stay, :stay, :stay, :stay])
  expect strip.outcome() == :won and not strip.loses_somebody()
}

test "every face isn't enough, if somebody ends as a hole" {
  strip = play(seated("ABC DEF"), [:stay, :stay, :stay, :left_front])
  expect strip.outcome() == :lost and strip.holes() == [:ada] and strip.unseen() == []
}

test "six solid children aren't enough, if a face never appeared" {
  strip = play(seated("ACB DEF"), [:stay, :left_back, :stay, :left_front])
  expect strip.outcome() == :lost and strip.holes() == [] and strip.unseen() == [:bo]
}

test "somebody who was seen earlier may come back at the last flash" {
  strip = play(seated("ABC DEF"), [:stay, :left_back, :left_back, :left_front])
  expect strip.outcome() == :won and strip.loses_somebody()
}

fn heights(cousins: [Cousin]) -> Set<Int> { Set.of(cousins.map(cousin => Int(cousin))) }

// Compares the game so far with the model, and then every way to go on from it.
fn compare_from(strip: Strip, model: Model) {
  order = strip.now.seats.map(sitter => Int(sitter.cousin))
  expect order == model.lanes[0] + model.lanes[1]
  expect heights(strip.holes()) == model.holes
  expect heights(strip.unseen()) == heights(Cousin.all).difference(model.faces)
  expect strip.loses_somebody() == not (model.holes.is_empty() and model.came_back.is_empty())
  mended = strip.now.seats.filter(sitter => sitter.paper is :mended).map(sitter => sitter.cousin)
  expect heights(mended) == model.came_back.difference(model.holes)
  if strip.frames.size == 4 {
    expect strip.outcome() == if model.is_won() { Outcome.won } else { Outcome.lost }
    return
  }

  for swap in Swap.all {
    var next = copy strip, next_model = copy model
    next.take_picture(swap)
    next_model.swap(swap.name)
    expect heights(next.frames[strip.frames.size].booth.who_is(:seen)) == next_model.flash()
    compare_from(next, next_model)
  }
}

test "every game from every seating agrees with the model" {
  set_time_limit(120s)
  seatings = every_seating()
  expect seatings.size == 720
  for start in seatings { compare_from(Strip.new(start), model_of(start)) }
}
