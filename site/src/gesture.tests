import ./sketches { cell_at, duck_at, sketch }

const small = sketch(1, ["...", "1.0", ".#."])

fn tap(notes: Notes, x: F64, y: F64, tool: Tool = :duck) -> Move? {
  Gesture { tool, from: Point(x, y), to: Point(x + 0.1, y) }.move(small, notes)
}

fn drag(notes: Notes, from: Point, to: Point) -> Move? {
  Gesture { tool: :duck, from, to }.move(small, notes)
}

test "a tap picks the nearest arrow" {
  notes = Notes(small)
  expect tap(notes, 1.5, 0.2) == Move.place(duck_at("B1", :north))
  expect tap(notes, 1.8, 0.6) == Move.place(duck_at("B1", :east))
  expect tap(notes, 1.4, 0.9) == Move.place(duck_at("B1", :south))
  expect tap(notes, 1.1, 0.3, tool: :pencil) == Move.toggle_arrow(duck_at("B1", :west))
}

test "a tap lifts a duck, and a drag turns it" {
  var notes = Notes(small)
  notes.place(duck_at("B1", :north))
  expect tap(notes, 1.8, 0.5) == Move.lift(cell_at("B1"))
  expect drag(notes, Point(1.8, 0.5), Point(-4.0, 0.9)) == Move.place(duck_at("B1", :west))
}

test "the bank and the reeds do nothing, and nor does a drag from a pad" {
  notes = Notes(small)
  expect tap(notes, -0.2, 0.5) is none and tap(notes, 0.5, 3.1) is none
  expect tap(notes, 1.5, 2.5) is none
  expect tap(notes, 2.5, 1.5) == Move.tidy(small.pads[1])
  expect drag(notes, Point(2.5, 1.5), Point(1.5, 1.5)) is none
}
