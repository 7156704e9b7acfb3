import ./reader
import ./rules { Paper, Sitter }
import ./samples { every_seating }

// Every way to fill the left lane with uncut cousins, holes and mended cousins. The holes are
// written straight into the seats, so this includes lanes that no game reaches.
fn every_lane() -> List<Booth> {
  var booths = List<Booth>()
  for start in every_seating() {
    if not start.seats[3..].map(sitter => Int(sitter.cousin)).is_sorted() { continue }
    for number in 0..27 {
      var seats = copy start.seats
      for row in 0..3 { seats[row].paper = Paper.all[number / 3.pow(row) % 3] }
      booths.push(rules.any_booth(seats))
    }
  }

  booths
}

// The tests of `shapes` show that a later layer covers a face if it's taller, and otherwise misses
// it.
test "in every lane, the faces that the layers leave uncovered are those that the rules see" {
  booths = every_lane()
  expect booths.size == 120 * 27
  for booth in booths {
    sitters = booth.seats[..3]
    svg = lane(booth, 0, none).into_text()
    layers = sitters.map(sitter => svg.find_bytes("solid {sitter.cousin.name}"))
    for row, sitter in sitters {
      var is_uncovered = layers[row] is not none
      for other, layer in layers {
        if layer is some(theirs) and layers[row] is some(mine) and theirs > mine {
          if sitters[other].cousin.is_taller_than(sitter.cousin) { is_uncovered = false }
        }
      }

      expect is_uncovered == (booth.sight(row) is :seen)
      expect svg.contains("hole {sitter.cousin.name}") == (sitter.paper is :hole)
      expect svg.contains("lit hole {sitter.cousin.name}") == (booth.sight(row) is :returning)
      expect svg.contains(figures.solid(sitter).text()) == sitter.is_solid()
      is_covered =
        sitters[..row].any(other => other.is_solid() and other.cousin.is_taller_than(sitter.cousin))
      expect svg.contains("dent {sitter.cousin.name}") == (sitter.paper is :hole and is_covered)
    }
  }
}

test "the right lane is drawn just as the left one is" {
  for booth in every_lane() {
    mirror = booth.swapped(:front_row).swapped(:middle_row).swapped(:back_row)
    expect lane(mirror, 1, none).text() == lane(booth, 0, none).text()
  }
}

test "in every lane, a birthday adds nothing but a hat, on that cousin if they're seen" {
  set_time_limit(120s)
  for booth in every_lane() {
    plain = lane(booth, 0, none).into_text()
    mirror = booth.swapped(:front_row).swapped(:middle_row).swapped(:back_row)
    seen = booth.who_is(:seen).filter(cousin => booth.seat_of(cousin) < 3)
    for seat, sitter in booth.seats {
      cousin = sitter.cousin
      var expected = copy plain
      if seen.has(cousin) {
        is_crowded = seen.any(other => Int(other) == Int(cousin) + 1)
        worn = on_floor(cousin, hat.draw(if is_crowded { :tipped } else { :upright })).into_text()
        figure = on_floor(cousin, figures.solid(sitter)).into_text()
        expected = plain.replace(figure, figure + worn)
        expect expected != plain
      }

      expect lane(booth, 0, cousin).text() == expected
      if seat < 3 { expect lane(mirror, 1, cousin).text() == expected }
    }
  }
}

test "everyone is wholly in their own lane's half of the picture" {
  for booth in every_seating() {
    lanes = reader.after_each(picture(booth, none).text(), "<g transform=\"translate")
    for seat, sitter in booth.seats {
      [own] =
        lanes.filter(drawn => drawn.contains("solid {sitter.cousin.name}")) else panic("drawn once")
      middle = reader.number(reader.between(own, "(", ")"))
      (left, right) = if seat < 3 { (0, width / 2) } else { (width / 2, width) }
      expect shapes.outline(sitter.cousin).all(((x, _)) => left < middle + x < right)
    }
  }
}

test "coming back changes the smile, and nothing else" {
  cousin = each(Cousin.all)
  before = figures.solid(Sitter { cousin, paper: :uncut }).into_text()
  after = figures.solid(Sitter { cousin, paper: :mended }).into_text()
  expect before.lines().size == after.lines().size
  changed = after.lines().filter(line => not before.lines().has(line))
  expect changed.size == 1 and changed[0].contains("changed-smile")
  expect not before.contains("changed-smile")

  // It's the line of the mouth that changes, and not only its class or its colour.
  old_line = reader.between(before, "class='smile' d='", "'")
  expect not reader.between(after, "class='changed-smile' d='", "'").contains(old_line)
}
