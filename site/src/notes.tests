import ./sketches { cell_at, duck_at, sketch }

const small = sketch(1, ["...", "1.1", ".#."])

test "a second duck in a cell replaces the first" {
  var notes = Notes(small)
  notes.place(duck_at("B1", :east))
  expect small.pads.map(pad => notes.missing(small, pad)) == [0, 1]
  notes.place(duck_at("B1", :west))
  expect notes.ducks == [duck_at("B1", :west)]
  expect small.pads.map(pad => notes.missing(small, pad)) == [1, 0]
}

test "lifting a duck shows its cell's arrows as they were left" {
  var notes = Notes(small)
  notes.toggle_arrow(duck_at("B1", :south))
  notes.place(duck_at("B1", :east))
  expect notes.showing_arrows().size == 20
  notes.lift(cell_at("B1"))
  expect notes.showing_arrows().size == 23
  notes.toggle_arrow(duck_at("B1", :south))
  expect notes.showing_arrows().size == 24
}
