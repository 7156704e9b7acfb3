// The left lane is Edie, Ada and Cleo from the front, and the right is Bo, Fitz and Dev.
fn sample() -> Booth {
  Booth.of([:edie, :ada, :cleo, :bo, :fitz, :dev]) else panic("six cousins")
}

test "a taller cousin hides those behind, even two rows back, and only in their own lane" {
  expect sample().who_is(:seen) == [:edie, :bo, :fitz]
  expect sample().who_is(:hidden) == [:ada, :cleo, :dev]
}

test "whoever was hidden stays a hole, even in the front row" {
  booth = sample().flashed().swapped(:left_front)
  expect booth.seats[0] == Sitter { cousin: :ada, paper: :hole }
  expect booth.flashed().who_is(:missing) == [:ada, :cleo, :dev]
}

test "a face that looks over a hole doesn't bring it back" {
  booth = sample().flashed().swapped(:right_back)  // Dev's hole is now in front of Fitz.
  expect booth.sight(4) == :missing and booth.sight(5) == :seen
}

test "a face inside a hole is seen, and brings it back for the next flash" {
  booth = sample().flashed().swapped(:right_back).swapped(:right_front)  // Dev's hole, Bo, Fitz.
  expect booth.who_is(:returning) == [:dev] and booth.sight(4) == :seen
  expect booth.flashed().seats[3] == Sitter { cousin: :dev, paper: :mended }
  expect booth.flashed().sight(4) == :hidden
}

test "one face can bring back two holes, but a hidden face brings back none" {
  var seats = sample().seats
  seats.swap(1, 2)  // Edie, Cleo, Ada.
  seats[1].paper = :hole
  expect Booth { seats }.who_is(:returning) == []
  seats[0].paper = :hole
  expect Booth { seats }.who_is(:returning) == [:edie, :cleo]
}

expect Booth.of([:ada, :bo, :cleo, :dev, :edie, :ada]) is none

// For tests of other modules, which can't otherwise put a hole wherever they like.
pub fn any_booth(seats: [Sitter; 6]) -> Booth { Booth { seats } }
