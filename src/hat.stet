// The birthday cousin's party hat. It's a piece of paper of its own, pasted on after its wearer, so
// it's no part of their outline or their hole.
import markup
import ./rules { Booth, Cousin, Seat }
import ./shapes

// The hat is measured from the middle of its brim, with y going down.
const half_brim = 18
const brim_sag = 4
const cone_height = 50
const pompom_radius = 6

// How far the brim is below the top of the hair. Edie's crown is the lowest, between her buns.
const brim_y = 9

// How far to the right the hat is pushed, and how far it leans that way. Tipped, it passes under
// the chin and the ear of the next tallest cousin, and stays inside the body of anyone taller.
pub table Pose | brim_x: Int | degrees: Int {
  upright      | 0           | 0
  tipped       | 26          | 32
}

// Whether an upright hat in this seat would reach as high as the chin of a face above it.
spec fn reaches_a_face(booth: Booth, seat: Seat) -> Bool {
  any other in 0..6 {
    rules.lane_of(other) == rules.lane_of(seat)
      and booth.sight(other) == :seen
      and 0
        < shapes.height(booth.seats[other].cousin) - shapes.height(booth.seats[seat].cousin)
        <= shapes.face_y + shapes.face_radius_y + cone_height + pompom_radius - brim_y
  }
}

// How the cousin in this seat wears the hat in a picture. Returns none if no hat is to be drawn.
pub fn pose_at(booth: Booth, seat: Seat, birthday: Cousin?) -> Pose? {
  // The birthday cousin has the hat whenever they're seen. Nobody else has, and no hole has.
  claim (result is not none)
    == (birthday == booth.seats[seat].cousin and booth.sight(seat) == :seen)
  claim if booth.seats[seat].paper == :hole { result is none }

  // It never stands upright over somebody's face, and it's never tipped for nothing.
  claim if result is some(pose) { (pose == :tipped) == reaches_a_face(booth, seat) }

  wearer = booth.seats[seat].cousin
  if birthday != wearer or booth.sight(seat) is not :seen { return none }

  // Heights go up by one head, so the next tallest has their face just where the hat would be.
  for back in rules.seats_behind(seat) {
    is_next_tallest = Int(booth.seats[back].cousin) == Int(wearer) + 1
    if is_next_tallest and booth.sight(back) is :seen { return :tipped }
  }

  :upright
}

// Drawn from the top of the wearer's hair, as a figure is.
pub fn draw(pose: Pose) -> Html {
  cone = "M{-half_brim} 0L0 {-cone_height}L{half_brim} 0Q0 {2 * brim_sag} {-half_brim} 0Z"
  """
    <g class="hat" transform="translate({pose.brim_x} {brim_y}) rotate({pose.degrees})" stroke-linejoin="round">
    <path d="{cone}" fill="#e5177b"/>
    <path d="M-15.5-7L11.5-18L9-25L-13-14ZM-9.7-23L6.5-32L4.7-37L-7.2-30Z" fill="#ffe23d"/>
    <path d="M-18 0L-16.5-4Q0 3 16.5-4L18 0Q0 8-18 0Z" fill="#2f6bff"/>
    <g stroke="#4a0f33" stroke-width="1.2"><path d="{cone}" fill="none"/>
    <circle cy="{-cone_height}" r="{pompom_radius}" fill="#ffe23d"/></g>
    </g>
    """
}
