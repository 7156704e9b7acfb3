// Booths for tests.
import ./rules { Booth, Cousin }

// All 720 of them.
pub fn every_seating() -> List<Booth> {
  var booths = List<Booth>()
  for number in 0..6.pow(6) {
    var cousins = [Cousin.ada; 6]
    for seat in 0..6 { cousins[seat] = Cousin.all[number / 6.pow(seat) % 6] }
    if Booth.of(cousins) is some(found) { booths.push(found) }
  }

  booths
}
