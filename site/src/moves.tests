import ./sketches { duck_at, marks, names, sketch }

const small = sketch(1, ["...", "1.0", ".#."])

test "the last duck can be turned, but no more can be placed" {
  var notes = Notes(small)
  play(small, edit notes, :place(duck_at("B1", :north)))
  play(small, edit notes, :place(duck_at("B1", :east)))
  expect play(small, edit notes, :place(duck_at("A1", :east))) fails Refusal.no_ducks_left
  expect names(notes.ducks) == ["B1 east"]
}

test "pads and reeds take no duck and no arrow" {
  var notes = Notes(small)
  duck = duck_at(each("A2", "B3", "D1"), :north)
  expect play(small, edit notes, :place(duck)) fails Refusal.not_open_water
  expect play(small, edit notes, :toggle_arrow(duck)) fails Refusal.not_open_water
}

test "only a full pad rubs out the arrows that reach it" {
  var notes = Notes(small)
  expect play(small, edit notes, :tidy(small.pads[0])) fails Refusal.still_waiting(_)
  play(small, edit notes, :tidy(small.pads[1]))
  expect marks(small, notes) == ["B1 north", "B1 west"]
}

test "the arrows under a duck can't be rubbed out" {
  var notes = Notes(small)
  play(small, edit notes, :place(duck_at("B1", :north)))
  expect play(small, edit notes, :toggle_arrow(duck_at("B1", :east))) fails Refusal.under_a_duck
}
