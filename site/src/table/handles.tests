import ../rules/crepe { Crepe }

fn are_at(found: Handles, start: Point, end: Point) -> Bool {
  found.start.distance_to(start) < 0.2 and found.end.distance_to(end) < 0.2
}

test "the handles are at the ends of the crease" {
  half = Bundle(Crepe {}).folded(Line.facing(0.0, 0.0))
  handles = Handles(Line.facing(90.0, 90.0), half)
  expect are_at(handles, point(-120.0, 90.0), point(0.0, 90.0))
  expect Line.through(handles.start, handles.end) is some(line) and line.normal.y > 0.99
}

test "a short crease has its handles 60 mm apart" {
  quarter = Bundle(Crepe {}).folded(Line.facing(0.0, 0.0)).folded(Line.facing(90.0, 0.0))
  expect are_at(Handles(Line.facing(45.0, -7.07), quarter), point(-26.2, 16.2), point(16.2, -26.2))
}
