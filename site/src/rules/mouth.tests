test "the bites reach every part of the cone" (cone: Cone) {
  centers = path(cone)
  for along in 0..=60 {
    for across in -30..=30 {
      expect takes(centers, cone.spot(cone.length * F64(along) / 60.0, F64(across) / 30.0))
    }
  }
}

test "the classic cone is eaten in rows of three, two and one, from the top left" {
  sides = path(:classic).map(center => center.x.round().sign())
  expect sides == [-1.0, 0.0, 1.0, 1.0, -1.0, 0.0]
}
