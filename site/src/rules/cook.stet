// The ways in which the cook puts fillings on a crepe.
import ../geometry/plane { Point, Pose, point, polar }
import ../geometry/polygon
import ./crepe { Topping }
import ./filling { Filling }

const outline_corners = 64

// An oval with a wavy edge, which reaches about `length` and `width` from its center.
pub fn dollop(
  filling: Filling,
  center: Point,
  length: F64,
  width: F64,
  degrees: F64 = 0.0,
) -> Topping {
  pose = Pose(origin: center, degrees: degrees)
  outline = wavy_circle(center.x + center.y)
    .map(spot => pose.to_world(point(spot.x * length, spot.y * width)))
  Topping { filling, center, outline }
}

// A stroke that curves round the crepe's center at `distance`, between two angles.
pub fn swoosh(filling: Filling, distance: F64, width: F64, from: F64, to: F64) -> Topping {
  middle = (from + to) / 2.0
  outline = wavy_circle(from)
    .map(spot => polar(distance + spot.y * width, middle + spot.x * (to - from) / 2.0))
  Topping { filling, center: polar(distance, middle), outline }
}

pub fn pieces(filling: Filling, centers: [(Int, Int)]) -> List<Topping> {
  centers.map(((x, y)) => crepe.piece(filling, point(F64(x), F64(y))))
}

fn wavy_circle(phase: F64) -> List<Point> {
  polygon.regular(Point {}, 1.0, outline_corners).map(spot => {
    angle = spot.y.atan2(spot.x)
    spot * (1.0 + 0.05 * (3.0 * angle + phase).sin() + 0.035 * (5.0 * angle - phase).sin())
  })
}
