// Who sits where in the booth, and what one swap and one flash do to them.

// Shortest first.
pub table Cousin | title: Str {
  ada            | "Ada"
  bo             | "Bo"
  cleo           | "Cleo"
  dev            | "Dev"
  edie           | "Edie"
  fitz           | "Fitz"
}

pub fn Cousin.is_taller_than(self, other: Cousin) -> Bool { Int(self) > Int(other) }

// Seats 0 to 2 are the left lane from front to back, and 3 to 5 are the right lane.
pub type Seat = Int where 0 <= it < 6

// The left lane is 0, and the right is 1.
pub type Lane = Int where 0 <= it < 2

pub fn lane_of(seat: Seat) -> Lane { seat / 3 }
pub fn row_of(seat: Seat) -> Int { seat % 3 }

// The claims below are written with these two, so here is what they mean, seat by seat.
claim every seat: Seat {
  lane_of(seat) == [0, 0, 0, 1, 1, 1][seat] and row_of(seat) == [0, 1, 2, 0, 1, 2][seat]
}

// Each lane's seats, from front to back.
const lanes: [[Seat; 3]; 2] = [[0, 1, 2], [3, 4, 5]]

pub fn seats_in(lane: Lane) -> [Seat] { lanes[lane] }
pub fn seats_behind(seat: Seat) -> [Seat] { seats_in(lane_of(seat))[row_of(seat) + 1..] }

// What may be done before a flash. Staying put swaps a seat with itself.
pub table Swap | first: Seat | second: Seat {
  stay         | 0           | 0
  front_row    | 0           | 3
  middle_row   | 1           | 4
  back_row     | 2           | 5
  left_front   | 0           | 1
  left_back    | 1           | 2
  right_front  | 3           | 4
  right_back   | 4           | 5
}

pub spec fn are_neighbours(a: Seat, b: Seat) -> Bool {
  (lane_of(a) - lane_of(b)).abs() + (row_of(a) - row_of(b)).abs() == 1
}

// The swaps are exactly the pairs of neighbours.
claim every swap: Swap {
  if swap is :stay { swap.first == swap.second } else { are_neighbours(swap.first, swap.second) }
}

claim every a: Seat, b: Seat {
  if a < b and are_neighbours(a, b) { Swap.all.any(swap => swap.first == a and swap.second == b) }
}

pub type Paper =
  | uncut  // solid, and has never been a hole
  | hole
  | mended  // solid again

pub data Sitter { cousin: Cousin, paper: Paper = :uncut }

pub fn Sitter.is_solid(self) -> Bool {
  claim result == (@paper is :uncut | :mended)

  @paper is not :hole
}

// What a flash makes of one seat.
pub type Sight =
  | seen
  | hidden     // solid, but behind a taller cousin
  | missing    // a hole with no face in it
  | returning  // a hole with someone else's face in it

pub type Booth { pub readonly seats: [Sitter; 6] }
  // There are only six cousins, so each of them has exactly one seat.
  claim every a in 0..6 {
    every b in 0..a { @seats[a].cousin != @seats[b].cousin }
  }

// Seats six solid cousins. Returns none if one of them is named twice.
pub fn Booth.of(cousins: [Cousin; 6]) -> Booth? {
  claim (result is none) == any a in 0..6 {
    any b in 0..a { cousins[a] == cousins[b] }
  }

  claim if result is some(booth) {
    every seat in 0..6 { booth.seats[seat] == Sitter { cousin: cousins[seat] } }
  }

  for seat in 0..6 {
    if cousins[..seat].has(cousins[seat]) { return none }
  }

  var seats = [Sitter { cousin: :ada }; 6]
  for seat, cousin in cousins { seats[seat].cousin = cousin }
  Booth { seats }
}

pub fn Booth.seat_of(self, cousin: Cousin) -> Seat {
  claim @seats[result].cousin == cousin

  @seats.find_where(sitter => sitter.cousin == cousin) else panic("every cousin has a seat")
}

// This cousin, and what has become of their paper, wherever they sit.
pub fn Booth.sitter(self, cousin: Cousin) -> Sitter { @seats[@seat_of(cousin)] }

pub fn Booth.swapped(self, swap: Swap) -> Booth {
  claim result.seats[swap.first] == @seats[swap.second]
  claim result.seats[swap.second] == @seats[swap.first]
  claim every seat in 0..6 {
    if seat != swap.first and seat != swap.second { result.seats[seat] == @seats[seat] }
  }

  var seats = @seats
  seats.swap(swap.first, swap.second)
  Booth { seats }
}

// Whether, from the camera, the face at `back` is inside the outline of whoever is at `front`.
spec fn Booth.overlaps(self, front: Seat, back: Seat) -> Bool {
  lane_of(front) == lane_of(back)
    and row_of(front) < row_of(back)
    and Int(@seats[front].cousin) > Int(@seats[back].cousin)
}

spec fn Booth.face_is_caught(self, seat: Seat) -> Bool {
  @seats[seat].paper != :hole
    and not any front in 0..6 { @seats[front].paper != :hole and @overlaps(front, seat) }
}

fn Booth.shows_face(self, seat: Seat) -> Bool {
  sitter = @seats[seat]
  in_front = @seats[seat - row_of(seat)..seat]
  sitter.is_solid()
    and not in_front.any(other => other.is_solid() and other.cousin.is_taller_than(sitter.cousin))
}

pub fn Booth.sight(self, seat: Seat) -> Sight {
  claim (result is :seen) == @face_is_caught(seat)
  claim (result is :missing | :returning) == (@seats[seat].paper == :hole)
  claim (result is :returning)
    == (@seats[seat].paper == :hole
      and any back in 0..6 { @overlaps(seat, back) and @face_is_caught(back) })

  sitter = @seats[seat]
  if sitter.is_solid() {
    return if @shows_face(seat) { :seen } else { :hidden }
  }

  for back in seats_behind(seat) {
    if sitter.cousin.is_taller_than(@seats[back].cousin) and @shows_face(back) { return :returning }
  }

  :missing
}

// The booth as the flash leaves it. Everyone is judged at once, by how things were when it went.
pub fn Booth.flashed(self) -> Booth {
  claim every seat in 0..6 { result.seats[seat].cousin == @seats[seat].cousin }
  claim every seat in 0..6 {
    result.seats[seat].paper == match @sight(seat) {
      :seen => @seats[seat].paper
      :hidden | :missing => Paper.hole
      :returning => Paper.mended
    }
  }

  // A flash never takes someone who is in the front row, nor the tallest cousin.
  claim every seat in 0..6 {
    if @seats[seat].is_solid() and (row_of(seat) == 0 or @seats[seat].cousin == :fitz) {
      result.seats[seat] == @seats[seat]
    }
  }

  var seats = @seats
  for seat in 0..6 {
    match @sight(seat) {
      :hidden => seats[seat].paper = :hole
      :returning => seats[seat].paper = :mended
      :seen | :missing => {}
    }
  }

  Booth { seats }
}

// Those of whom a flash would now make this sight, in the order of their seats.
pub fn Booth.who_is(self, sight: Sight) -> List<Cousin> {
  claim every seat in 0..6 { result.has(@seats[seat].cousin) == (@sight(seat) == sight) }
  claim result.is_empty() == every seat in 0..6 { @sight(seat) != sight }

  var cousins = List<Cousin>()
  for seat, sitter in @seats {
    if @sight(seat) == sight { cousins.push(sitter.cousin) }
  }

  cousins
}
