// A slow model of the game, written from the spec's words. It calls nothing of the rules.
// A cousin is a height from 0 to 5, and a lane lists them from the front.

pub data Model {
  lanes: List<List<Int>>,
  holes: Set<Int> = Set(),
  faces: Set<Int> = Set(),
  came_back: Set<Int> = Set(),
}

pub const names: List<Text> = ["Ada", "Bo", "Cleo", "Dev", "Edie", "Fitz"]

const swaps: List<Text> = [
  "stay", "front_row", "middle_row", "back_row", "left_front", "left_back", "right_front",
  "right_back",
]

// Takes the name of a swap.
pub fn Model.swap(edit self, name: Str) {
  match name {
    "stay" => {}
    "front_row" => @swap_across(0)
    "middle_row" => @swap_across(1)
    "back_row" => @swap_across(2)
    "left_front" => @lanes[0].swap(0, 1)
    "left_back" => @lanes[0].swap(1, 2)
    "right_front" => @lanes[1].swap(0, 1)
    "right_back" => @lanes[1].swap(1, 2)
    else => panic("not a swap")
  }
}

fn Model.swap_across(edit self, row: Int) {
  left = @lanes[0][row]
  @lanes[0][row] = @lanes[1][row]
  @lanes[1][row] = left
}

// Follows a ray from the camera at the height of each face. Returns the faces in this picture.
pub fn Model.flash(edit self) -> Set<Int> {
  var seen = Set<Int>(), looked_through = Set<Int>()
  for lane in @lanes {
    for level in 0..6 {
      var passed = List<Int>()
      for child in lane {
        if child < level { continue }
        if @holes.has(child) {
          passed.push(child)
          continue
        }

        if child == level {
          _ = seen.add(child)
          looked_through.extend(passed)
        }

        break
      }
    }
  }

  @holes = Set.of([0, 1, 2, 3, 4, 5]).difference(seen).difference(looked_through)
  @faces.add_all(seen)
  @came_back.add_all(looked_through)
  seen
}

pub fn Model.is_won(self) -> Bool { @faces.size == 6 and @holes.is_empty() }

// Those who have changed seats since `before`, shortest first.
pub fn Model.moved_since(self, before: Model) -> List<Int> {
  (was, now) = (before.lanes[0] + before.lanes[1], @lanes[0] + @lanes[1])
  now.filter(child => now.find(child) != was.find(child)).sorted()
}

// The swap that has been made since `before`, as a player would type it.
pub fn Model.word_since(self, before: Model) -> Text {
  pair = @moved_since(before).map(child => names[child].lower_ascii())
  if pair.is_empty() { "stay" } else { pair.join("-") }
}

// Every way to win in this many more flashes, in the words that a player would type.
pub fn Model.ways_to_win(self, flashes: Int) -> List<List<Text>> {
  if flashes == 0 {
    return if @is_won() { [[]] } else { [] }
  }

  var ways = List<List<Text>>()
  for swap in swaps {
    var next = copy self
    next.swap(swap)
    word = next.word_since(self)
    _ = next.flash()
    for rest in next.ways_to_win(flashes - 1) { ways.push([word] + rest) }
  }

  ways
}

// Everyone who ends solid, with their face on the strip, in some way of playing this many more
// flashes.
pub fn Model.savable(self, flashes: Int) -> Set<Int> {
  if flashes == 0 { return @faces.difference(@holes) }
  var saved = Set<Int>()
  for swap in swaps {
    var next = copy self
    next.swap(swap)
    _ = next.flash()
    saved.add_all(next.savable(flashes - 1))
  }

  saved
}
