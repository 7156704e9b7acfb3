// The birthday cousin's party hat. It's a piece of paper of its own, pasted on after its wearer, so
// it's no part of their outline or their hole.
import markup

// The hat is measured from the middle of its brim, with y going down.
const half_brim = 18
const cone_height = 50
const pompom_radius = 6

// How far the brim is below the top of the hair. Edie's crown is the lowest, between her buns.
const brim_y = 9

// Drawn from the top of the wearer's hair, as a figure is.
pub fn draw() -> Html {
  cone = "M{-half_brim} 0L0 {-cone_height}L{half_brim} 0Q0 8 {-half_brim} 0Z"
  """
    <g class="hat" transform="translate(0 {brim_y})" stroke-linejoin="round">
    <path d="{cone}" fill="#e5177b"/>
    <path d="M-15.5-7L11.5-18L9-25L-13-14ZM-9.7-23L6.5-32L4.7-37L-7.2-30Z" fill="#ffe23d"/>
    <path d="M-18 0L-16.5-4Q0 3 16.5-4L18 0Q0 8-18 0Z" fill="#2f6bff"/>
    <g stroke="#4a0f33" stroke-width="1.2"><path d="{cone}" fill="none"/>
    <circle cy="{-cone_height}" r="{pompom_radius}" fill="#ffe23d"/></g>
    </g>
    """
}
