// The cousins' outlines. They nest like Russian dolls: each fits wholly inside the body of the next
// tallest, below the chin. That's what lets plain layers of paper agree with the rules.
//
// Points are measured from the top of a cousin's hair, with y going down.
import ./rules { Cousin }

pub type Point = (Int, Int)

// A whole head, so that a taller cousin's face clears a shorter one's hair.
const height_step = 74

// The face is an ellipse, and is the same for everyone.
pub const face_y = 42
pub const face_radius_x = 31
pub const face_radius_y = 27

pub const shoulder_y = 66

pub fn height(cousin: Cousin) -> Int { 134 + height_step * Int(cousin) }
pub fn half_width(cousin: Cousin) -> Int { 52 + 5 * Int(cousin) }

// The right half of a haircut, from the crown to the jaw.
fn haircut(cousin: Cousin) -> List<Point> {
  match cousin {
    // Bunches.
    :ada => [
      (0, 0),
      (17, 3),
      (29, 12),
      (35, 25),
      (43, 24),
      (49, 33),
      (50, 46),
      (45, 58),
      (39, 51),
      (34, 50),
      (28, 58),
    ]
    // Spikes.
    :bo => [
      (0, 0),
      (7, 9),
      (17, 1),
      (20, 12),
      (32, 8),
      (30, 20),
      (39, 22),
      (34, 35),
      (38, 41),
      (37, 49),
      (31, 52),
      (26, 59),
    ]
    // Curls.
    :cleo => [
      (0, 2),
      (8, 0),
      (17, 2),
      (21, 6),
      (30, 6),
      (37, 12),
      (38, 18),
      (45, 23),
      (48, 31),
      (45, 37),
      (48, 44),
      (46, 52),
      (41, 55),
      (37, 61),
      (28, 61),
    ]
    // A pudding basin.
    :dev => [(0, 0), (15, 2), (28, 9), (37, 21), (41, 37), (38, 40), (37, 49), (31, 52), (26, 59)]
    // Two buns.
    :edie => [
      (0, 8),
      (10, 9),
      (17, 11),
      (20, 3),
      (29, 0),
      (38, 3),
      (42, 11),
      (39, 20),
      (32, 24),
      (35, 36),
      (38, 41),
      (37, 49),
      (31, 52),
      (26, 59),
    ]
    // A flat top.
    :fitz => [(0, 1), (28, 0), (33, 5), (34, 35), (38, 41), (37, 49), (31, 52), (26, 59)]
  }
}

// The right half of a body, from the neck to the floor.
fn flank(cousin: Cousin) -> List<Point> {
  side = half_width(cousin)
  [
    (20, 64),
    (side - 26, shoulder_y + 1),
    (side - 13, 75),
    (side - 4, 91),
    (side, 116),
    (side, height(cousin)),
  ]
}

fn mirrored(right_half: [Point]) -> List<Point> {
  right_half + right_half.reversed().map(((x, y)) => (-x, y))
}

pub fn head(cousin: Cousin) -> List<Point> { mirrored(haircut(cousin) + [(20, 64)]) }
pub fn body(cousin: Cousin) -> List<Point> { mirrored(flank(cousin)) }

// The head and body as one piece, which is also the shape of the cousin's hole.
pub fn outline(cousin: Cousin) -> List<Point> { mirrored(haircut(cousin) + flank(cousin)) }
