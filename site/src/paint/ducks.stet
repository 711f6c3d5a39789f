// A duck, seen from above. It's drawn around the origin, and faces along the x axis.
import browser
import ../grid { Cell }
import ../layout { Point }
import ./brush { Pen, blade, dot, fill, line, oval, placed }

pub table Breed | body: Str | breast: Str | wing: Str | flash: Str | head: Str | bill: Str {
  mallard       | "#ebe7dc" | "#94502f"   | "#b3a691" | "#4a62d8"  | "#1f9a5a" | "#f7ce3e"
  duckling      | "#ffd84d" | "#ffd84d"   | "#f0b429" | "#ffeb99"  | "#ffe680" | "#f57f1f"
  pekin         | "#fffdf5" | "#fffdf5"   | "#e3ddcc" | "#ffffff"  | "#ffffff" | "#f7931e"
  hen           | "#d9a86c" | "#e6bf8a"   | "#9c6b3c" | "#59b7d4"  | "#c48f55" | "#f28c28"
}

pub fn Breed.at(cell: Cell) -> Breed { Breed.all[(cell.column + 3 * cell.row) % Breed.all.size] }

pub fn draw(pen: Pen, breed: Breed, seconds: F64) {
  oval(pen, Point(-0.05, 0.0), 0.39, 0.27, "rgb(215 250 250 / 0.22)")
  oval(pen, Point(-0.05, 0.0), 0.34, 0.225, "rgb(4 36 46 / 0.4)")
  draw_body(pen, breed, 0.025 * (seconds * 5.0).sin())
  placed(pen, Point(0.19, 0.0), 0.12 * (seconds * 0.9).sin(), () => draw_head(pen, breed))
}

fn draw_body(pen: Pen, breed: Breed, wag: F64) {
  pen.begin_path()
  pen.move_to(0.26, 0)
  pen.bezier_curve_to(0.26, 0.27, -0.22, 0.28, -0.43, wag)
  pen.bezier_curve_to(-0.22, -0.28, 0.26, -0.27, 0.26, 0)
  fill(pen, breed.body)
  oval(pen, Point(0.14, 0.0), 0.12, 0.16, breed.breast)
  for side in [-1.0, 1.0] {
    blade(pen, Point(0.1, side * 0.13), Point(-0.33, side * 0.045), 0.125, breed.wing)
    line(pen, [Point(-0.08, side * 0.125), Point(-0.17, side * 0.1)], 0.032, breed.flash)
  }
}

fn draw_head(pen: Pen, breed: Breed) {
  dot(pen, Point(-0.02, 0.0), 0.122, "rgb(60 40 10 / 0.2)")
  oval(pen, Point(0.15, 0.0), 0.1, 0.056, breed.bill)
  oval(pen, Point {}, 0.122, 0.11, breed.head)
  oval(pen, Point(-0.01, -0.02), 0.06, 0.04, "rgb(255 255 255 / 0.2)")
  for side in [-1.0, 1.0] { dot(pen, Point(0.052, side * 0.068), 0.019, "#1d1a17") }
}
