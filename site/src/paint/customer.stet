// Paints a customer from the chest up. The origin is the middle of the face.
import browser
import math { pi }
import ../counter/remarks { Mood }
import ../geometry/plane { Point, point, polar }
import ../rules/order { Customer }
import ./canvas

pub const mouth_center = Point { x: 0.0, y: 36.0 }

const ink = "#33211a"

type Hair = bob | short | curls | pigtails | cap | bun | beret

data Looks {
  skin: Literal,
  hair: Hair,
  hair_color: Literal,
  shirt: Literal,
  has_glasses: Bool = false,
}

table looks_of(customer: Customer) -> Looks {
  :odile   => Looks { skin: "#f3c6a5", hair: :bob, hair_color: "#8a3d1e", shirt: "#e3a72f" }
  :bastien => Looks { skin: "#e9b58e", hair: :short, hair_color: "#d9a441", shirt: "#4a7fb5" }
  :amara   => Looks { skin: "#a5683f", hair: :curls, hair_color: "#241712", shirt: "#e2674a" }
  :pip     => Looks { skin: "#f8d2b4", hair: :pigtails, hair_color: "#e0762c", shirt: "#79b764" }
  :kenji   => Looks { skin: "#edc398", hair: :cap, hair_color: "#1f1b1c", shirt: "#d8503c" }
  :rose    => Looks { skin: "#efc4ae", hair: :bun, hair_color: "#dcd8d6", shirt: "#a586c4", has_glasses: true }
  :tomas   => Looks { skin: "#c98d5f", hair: :short, hair_color: "#33221a", shirt: "#f0e6d2" }
  :critic  => Looks { skin: "#f0cdb8", hair: :beret, hair_color: "#2b2530", shirt: "#7a2340", has_glasses: true }
}

pub fn skin_of(customer: Customer) -> Literal { looks_of(customer).skin }

// `gape` is how far the mouth is open for a bite, from 0 to 1. `nod` moves the head as it chews.
pub fn paint(pen: CanvasRenderingContext2D, customer: Customer, mood: Mood, gape: F64, nod: F64) {
  looks = looks_of(customer)
  canvas.oval(pen, point(0.0, 260.0), point(118.0, 178.0), 0.0, looks.shirt)
  canvas.oval(pen, point(0.0, 78.0), point(24.0, 26.0), 0.0, looks.skin)
  canvas.fill(pen, "rgb(90 40 10 / 0.14)")
  canvas.apart(pen, () => {
    pen.translate(0, nod)
    back_hair(pen, looks)
    for side in [-1.0, 1.0] { canvas.disc(pen, point(side * 68.0, 6.0), 12.0, looks.skin) }
    canvas.oval(pen, Point {}, point(68.0, 75.0), 0.0, looks.skin)
    front_hair(pen, looks)
    for side in [-1.0, 1.0] {
      half_face(pen, looks, if gape > 0.2 { :eager } else { mood }, side)
    }

    curve(pen, point(-6.0, 14.0), point(6.0, 14.0), 7.0)
    canvas.stroke(pen, "rgb(110 50 20 / 0.45)", 2.4)
    if gape > 0.2 {
      open_mouth(pen, point(16.0, 6.0) + point(14.0, 20.0) * gape)
    } else {
      mouth(pen, mood)
    }
  })
}

// Traces an arch that sags by about half of `sag` between its ends.
fn curve(pen: CanvasRenderingContext2D, start: Point, end: Point, sag: F64) {
  control = start.toward(end, 0.5) + point(0.0, sag)
  pen.begin_path()
  pen.move_to(start.x, start.y)
  pen.quadratic_curve_to(control.x, control.y, end.x, end.y)
}

fn back_hair(pen: CanvasRenderingContext2D, looks: Looks) {
  color = looks.hair_color
  match looks.hair {
    :bob | :beret => {
      pen.begin_path()
      pen.round_rect(-84, -86, 168, 152, [84, 84, 26, 26])
      canvas.fill(pen, color)
    }
    :curls => for i in 0..11 {
      canvas.disc(pen, polar(74.0, 160.0 + 22.0 * F64(i)) - point(0.0, 8.0), 28.0, color)
    }
    :pigtails => for side in [-1.0, 1.0] {
      canvas.oval(pen, point(side * 86.0, -30.0), point(30.0, 19.0), side * 50.0, color)
    }
    :bun => canvas.disc(pen, point(0.0, -88.0), 27.0, color)
    :short | :cap => return
  }
}

fn front_hair(pen: CanvasRenderingContext2D, looks: Looks) {
  parting = if looks.hair is :pigtails | :bun | :curls { 0.0 } else { -26.0 }
  pen.begin_path()
  pen.ellipse(0, -6, 72, 77, 0, pi, 0)
  pen.quadratic_curve_to(48, -44, parting, -54)
  pen.quadratic_curve_to(-50, -42, -72, -6)
  canvas.fill(pen, looks.hair_color)
  if looks.hair == :cap {
    pen.begin_path()
    pen.ellipse(0, -44, 66, 46, 0, pi, 0)
    canvas.fill(pen, "#f2c230")
    canvas.oval(pen, point(16.0, -45.0), point(76.0, 8.0), 0.0, "#d9a514")
  } else if looks.hair == :beret {
    canvas.oval(pen, point(-10.0, -72.0), point(76.0, 26.0), -10.0, "#b5283b")
    canvas.disc(pen, point(-16.0, -99.0), 5.0, "#b5283b")
  }
}

// An eye, its eyebrow and a cheek. `side` is -1 for the left and 1 for the right.
fn half_face(pen: CanvasRenderingContext2D, looks: Looks, mood: Mood, side: F64) {
  eye = point(side * 27.0, -6.0)
  cheek = if mood == :strained { 20.0 } else { 12.0 }
  canvas.disc(pen, point(side * 44.0, 24.0), cheek, "rgb(235 80 70 / 0.25)")
  match mood {
    :eager | :let_down => {
      canvas.oval(pen, eye, point(5.5, 7.0), 0.0, ink)
      canvas.disc(pen, eye + point(2.0, -2.5), 1.8, "#fff")
    }
    :delighted | :parched | :strained => {
      sag = if mood == :delighted { -13.0 } else if mood == :parched { 6.0 } else { 0.0 }
      curve(pen, eye - point(9.0, 0.0), eye + point(9.0, 0.0), sag)
      canvas.stroke(pen, ink, 3.4)
    }
  }

  frown = match mood {
    :eager | :delighted => 0.0
    :let_down | :parched => -6.0
    :strained => 8.0
  }

  curve(pen, eye + point(side * -10.0, frown - 21.0), eye + point(side * 11.0, -20.0), -4.0)
  canvas.stroke(pen, "rgb(51 33 26 / 0.7)", 3.0)
  if looks.has_glasses {
    canvas.trace_circle(pen, eye, 17.0)
    pen.move_to(side * 10.0, eye.y)
    pen.line_to(0, eye.y - 2.0)
    canvas.stroke(pen, "#6b4a2a", 2.2)
  }
}

fn mouth(pen: CanvasRenderingContext2D, mood: Mood) {
  match mood {
    :eager => curve(pen, point(-18.0, 34.0), point(18.0, 34.0), 18.0)
    :delighted => {
      curve(pen, point(-24.0, 31.0), point(24.0, 31.0), 44.0)
      pen.close_path()
      canvas.fill(pen, "#7d2327")
    }
    :let_down => curve(pen, point(-15.0, 44.0), point(15.0, 41.0), -12.0)
    :parched => {
      canvas.oval(pen, point(4.0, 45.0), point(8.0, 11.0), 0.0, "#e5707a")
      curve(pen, point(-17.0, 39.0), point(17.0, 39.0), -7.0)
    }
    :strained => {
      pen.begin_path()
      for i in 0..7 { pen.line_to(F64(i) * 6.0 - 18.0, 38.0 + F64(i % 2) * 5.0) }
    }
  }

  canvas.stroke(pen, ink, 3.2)
}

fn open_mouth(pen: CanvasRenderingContext2D, radii: Point) {
  canvas.apart(pen, () => {
    center = mouth_center + point(0.0, radii.y * 0.3)
    canvas.oval(pen, center, radii, 0.0, "#6b1c22")
    pen.clip()
    canvas.oval(pen, center - point(0.0, radii.y), point(radii.x, 7.0), 0.0, "#fff")
  })
}
