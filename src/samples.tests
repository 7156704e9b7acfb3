// Booths for tests.
import ./model { Model }
import ./rules { Booth, Cousin }

// All 720 of them.
pub fn every_seating() -> List<Booth> {
  var booths = List<Booth>()
  for number in 0..6.pow(6) {
    var cousins = [Cousin.ada; 6]
    for seat in 0..6 { cousins[seat] = Cousin.all[number / 6.pow(seat) % 6] }
    if Booth.of(cousins) is some(found) { booths.push(found) }
  }

  booths
}

// The model of a game that starts from these seats.
pub fn model_of(start: Booth) -> Model {
  order = start.seats.map(sitter => Int(sitter.cousin))
  Model { lanes: [copy order[..3], copy order[3..]] }
}
