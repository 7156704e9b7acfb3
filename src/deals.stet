// The deals: every seating that the solver calls fair, less its mirror image.
import ./rules { Booth, Cousin }

// Those with the most winning plans come first. Players know a deal by its number, so keep the
// order.
const seatings: List<Text> = [
  "AFE BDC", "CBD AFE", "ADC BFE", "DCF AEB", "AFB DCE", "FBE ACD", "BFE CAD", "FAE BCD",
  "ABE DFC", "CBE AFD", "BAE DCF", "DCE BAF", "AED BFC", "EBD ACF", "ADB CFE", "ECD ABF",
  "AFC BED", "CEB ADF", "AFD BEC", "EBC ADF", "AFB CED", "ECF ADB", "AEF CDB", "EAD BCF",
  "ADE FBC", "FCE ABD", "BFC DAE", "DAF BEC", "ADE CFB", "CFE BAD", "BED CAF", "BFD AEC",
  "AFC DBE", "ECF BAD", "CBF DAE", "EDC ABF", "BDC EAF", "EDF ACB", "CBE DAF", "DFE ACB",
  "AEB CFD", "EFC ABD", "ADC EBF", "CED BAF", "CDF EAB", "CFD BAE", "BFD CAE", "FAB CDE",
  "ABE FCD", "FDE ABC", "ABC EFD", "EAC BDF", "CBD EAF", "DEB ACF", "ACE FBD", "EDF BAC",
  "AFB DEC", "DAC BEF", "CAB DEF", "DAB CEF", "AFE DBC", "DEC BAF", "AEF DCB", "FAC BDE",
  "AFE CDB", "FAD BCE", "BAC DFE",
]

pub const count = 67

pub type Number = Int where 1 <= it <= count

// Reads the cousins' initials, with each lane from the front and the left lane first.
pub fn seated(initials: Str) -> Booth {
  var cousins = [Cousin.ada; 6]
  for seat, initial in initials.replace(" ", "").bytes { cousins[seat] = Cousin.all[initial - 'A'] }
  Booth.of(cousins) else panic("a seating names six different cousins")
}

pub fn deal(number: Number) -> Booth { seated(seatings[number - 1]) }
