import ./shapes { face_radius_x, face_radius_y, face_y }

// Points all round the hat's edge, measured from the top of its wearer's hair.
fn edge(pose: Pose) -> List<(F64, F64)> {
  (brim, tip, pompom) = (F64(half_brim), -F64(cone_height), F64(pompom_radius))
  var points = List<(F64, F64)>()
  for step in 0..=100 {
    along = F64(step) / 100.0
    around = (360.0 * along).to_radians()
    points.push((brim * (along - 1.0), tip * along))
    points.push((brim * (1.0 - along), tip * along))
    points.push((brim * (2.0 * along - 1.0), F64(brim_sag) * 4.0 * along * (1.0 - along)))
    points.push((pompom * around.cos(), tip + pompom * around.sin()))
  }

  lean = F64(pose.degrees).to_radians()
  points.map(
    ((x, y)) => (
      F64(pose.brim_x) + x * lean.cos() - y * lean.sin(),
      F64(brim_y) + x * lean.sin() + y * lean.cos(),
    )
  )
}

// Whether the hat comes within a unit of the face of a cousin who is this much taller.
fn touches_face(pose: Pose, drop: Int) -> Bool {
  edge(pose).any(((x, y)) => {
    (x / F64(face_radius_x + 1)).powi(2)
        + ((y + F64(drop - face_y)) / F64(face_radius_y + 1)).powi(2)
      <= 1.0
  })
}

test "upright, the hat would cover only the next tallest's face, and tipped it covers nobody's" {
  wearer = each(Cousin.all)
  for other in Cousin.all {
    drop = shapes.height(other) - shapes.height(wearer)
    expect touches_face(:upright, drop) == (Int(other) == Int(wearer) + 1)
    expect not touches_face(:tipped, drop)
  }
}

// A hat is only tipped for a face, so the next tallest is no hole then.
test "the hat is well inside any taller cousin's hole, so it never breaks that outline" {
  (wearer, pose) = (each(Cousin.all), each(Pose.all))
  for tall in Cousin.all.filter(cousin => cousin.is_taller_than(wearer)) {
    if pose is :tipped and Int(tall) == Int(wearer) + 1 { continue }
    outline = shapes.outline(tall)
    drop = shapes.height(tall) - shapes.height(wearer)
    for (x, y) in edge(pose) {
      across = x.round().to_int() else panic("a small number")
      down = y.round().to_int() else panic("a small number")
      for (dx, dy) in [(-2, -2), (2, -2), (-2, 2), (2, 2)] {
        expect shapes.is_inside(outline, across + dx, down + drop + dy)
      }
    }
  }
}
