// The room that a shadow or a cut edge needs around an outline.
const margin = 3

// Counts the edges that a ray to the right crosses.
pub fn is_inside(polygon: [Point], x: Int, y: Int) -> Bool {
  var inside = false
  for index, (x1, y1) in polygon {
    (x2, y2) = polygon[(index + 1) % polygon.size]
    if (y1 > y) != (y2 > y) and F64(x) < F64(x1) + F64((y - y1) * (x2 - x1)) / F64(y2 - y1) {
      inside = not inside
    }
  }

  inside
}

test "a shorter cousin fits wholly inside a taller one's body, with room to spare" {
  short = each(Cousin.all)
  for tall in Cousin.all.filter(cousin => cousin.is_taller_than(short)) {
    (small, large) = (outline(short), body(tall))
    drop = height(tall) - height(short)
    for y in 0..height(short) - margin {
      for x in -100..=100 {
        if not is_inside(small, x, y) { continue }
        for (dx, dy) in [
          (-margin, -margin),
          (margin, -margin),
          (-margin, margin),
          (margin, margin),
        ] {
          expect is_inside(large, x + dx, y + drop + dy)
        }
      }
    }
  }
}

test "a taller cousin's chin is above all of a shorter one" {
  short = each(Cousin.all)
  for tall in Cousin.all.filter(cousin => cousin.is_taller_than(short)) {
    drop = height(tall) - height(short)
    expect outline(short).all(((_, y)) => y + drop - margin > face_y + face_radius_y)
  }
}

test "a face is inside its owner's outline" {
  own = outline(each(Cousin.all))
  for degrees in 0..360 {
    angle = F64(degrees).to_radians()
    x = (F64(face_radius_x) * angle.cos()).round().to_int() else panic("a small number")
    y = (F64(face_radius_y) * angle.sin()).round().to_int() else panic("a small number")
    expect is_inside(own, x, face_y + y)
  }
}

test "no two holes have the same haircut" {
  expect Set.of(Cousin.all.map(cousin => haircut(cousin))).size == 6
}
