import ./geometry/plane { Point }
import ./rules/bite { Bite, Placed }
import ./rules/crepe { Morsel }
import ./rules/mess { Side }

test "the ticket names each filling that's outside, on its own side" (
  outside: List<(Filling, Side)>,
) {
  report = mess_report(outside.map(((filling, side)) => Smear { filling, side, outline: [] }))
  expect (report == "clean") == outside.is_empty()
  for (side, ending) in [(Side.top, " on top"), (Side.underside, " underneath")] {
    part = report.split_text("; ").list().first_where(each => each.ends_with(ending)) else ""
    for filling in Filling.all {
      expect part.contains(filling.label) == outside.has((filling, side))
    }
  }
}

// A bite that's nine layers thick.
fn summary_of(missing: List<Filling>, is_dry: Bool, is_too_thick: Bool) -> Text {
  placed = Placed { morsel: Morsel { home: Point {}, stuff: :batter }, spot: Point {}, depth: 9 }
  bite_summary(Taste {
    bite: Bite { mouths: [], contents: [placed], probes: [] },
    missing,
    is_dry,
    is_too_thick,
  })
}

test summary_of {
  [], false, false            => "9 layers"
  [], false, true             => "too thick: 9"
  [:jam], false, false        => "no jam"
  [:jam], false, true         => "no jam, thick"
  [:jam, :kiwi], false, false => "2 missing"
  [:jam, :kiwi], true, false  => "dry"
  [:jam, :kiwi], true, true   => "dry, thick"
}
