import ../rules/menu

test "however many wads a cone can leave, they're below the chin, and none hides a number" {
  paper = each(menu.orders.map(asked => asked.cone))
  chin = face_center.y + 80.0
  for count in 1..=mouth.path(paper).size {
    places = List.filled_by(count, position => saucer.place(position, count))
    for i, place in places {
      badge = place + saucer.badge_offset
      expect min(place.y - saucer.wad_radii.y, badge.y - saucer.badge_radius) > chin
      expect (place.x - saucer.center.x).abs() + saucer.wad_radii.x < saucer.radii.x
      for later in places[i + 1..] {
        gap = later - badge
        expect gap.x.abs() > saucer.wad_radii.x + saucer.badge_radius
          or gap.y > saucer.wad_radii.y + saucer.badge_radius
      }
    }
  }
}
