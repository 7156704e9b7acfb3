// Booths for tests.
import ./rules { Booth, Cousin }

// Takes initials, with each lane from the front, as in "EAC BFD".
pub fn booth(initials: Str) -> Booth {
  var cousins = [Cousin.ada; 6]
  for seat, initial in initials.replace(" ", "").bytes { cousins[seat] = Cousin.all[initial - 'A'] }
  Booth.of(cousins) else panic("six different cousins")
}

// All 720 of them.
pub fn every_seating() -> List<Booth> {
  var booths = List<Booth>()
  for number in 0..6.pow(6) {
    var cousins = [Cousin.ada; 6]
    for seat in 0..6 { cousins[seat] = Cousin.all[number / 6.pow(seat) % 6] }
    if Booth.of(cousins) is some(found) { booths.push(found) }
  }

  booths
}
